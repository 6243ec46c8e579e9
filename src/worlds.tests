// Random workloads and policies, for the tests that compare one version of the code with another.
import random
import ./fixtures { plain_site, workload_of }
import ./policy { EdgeChoice, Policy }
import ./pool { Budget, PageBytes }
import ./ranges { Amounts, Time, Times }
import ./workload { Access, Bug, Site, Workload }

pub fn random_page_bytes(edit rng: random.Rng) -> PageBytes { 4096 << rng.below(5) }

// A small, crowded world that's drawn from a seed, so that times often tie and slots run out.
pub fn random_workload(edit rng: random.Rng, page_bytes: PageBytes = 4096) -> Workload {
  duration = rng.between(1, 60)
  sites = List.filled_by(rng.between(1, 4), _ => {
    start = rng.below(duration)
    Site {
      ..plain_site,
      copies: rng.between(1, 3),
      allocations: Amounts { low: 0, high: rng.below(25) },
      during: if rng.chance(0.5) {
        Times { low: start, high: rng.between(start, duration) }
      } else {
        none
      },
      size: [
        Amounts { low: 20, high: 20 },
        Amounts { low: 1, high: 64 },
        Amounts { low: page_bytes - 2, high: page_bytes + 2 },
      ][rng.below(3)],
      alignment: [1, 16, 4096][rng.below(3)],
      lifetime: Times { low: 1, high: [2, 10, 80][rng.below(3)] },
      bugs: List.filled_by(rng.below(4), _ => random_bug(edit rng, page_bytes)),
    }
  })

  workload_of(sites, micros: duration)
}

fn random_bug(edit rng: random.Rng, page_bytes: PageBytes) -> Bug {
  bytes = Amounts { low: 1, high: [1, 30, 5 * page_bytes][rng.below(3)] }
  accesses: List<Access> = [
    :overflow(bytes),
    :underflow(bytes),
    :use_after_free(Times { low: 0, high: 12 }),
  ]
  Bug { name: "bug", one_in: rng.between(1, 4), access: accesses[rng.below(3)] }
}

pub fn random_policy(edit rng: random.Rng) -> Policy {
  Policy {
    name: "policy",
    slots: rng.below(6),
    quarantine: Time { micros: rng.below(8) },
    sampling: if rng.chance(0.7) {
      :one_in(rng.between(1, 4))
    } else {
      :per_bytes(rng.between(1, 150))
    },
    edge: EdgeChoice.all[rng.below(4)],
    unseen_boost: rng.between(1, 4),
    unseen_reserve: [0, 0, 1, 3][rng.below(4)],
  }
}

// Budgets that a team might really have, and those at the ends of the row allocator's strides.
pub const larger_budgets: List<Budget> = [8, 15, 16, 17, 64, 255, 256]

// A workload that's busy enough to use up this many slots, and to go round them a few times.
pub fn workload_to_fill(edit rng: random.Rng, page_bytes: PageBytes, slots: Budget) -> Workload {
  small = random_workload(edit rng, page_bytes)
  busy = Site {
    name: "busy",
    copies: 2,
    allocations: Amounts { low: 3 * slots, high: 5 * slots },
    during: none,
    size: Amounts { low: 1, high: 200 },
    lifetime: Times { low: 1, high: 50 },
    bugs: List.filled_by(2, _ => random_bug(edit rng, page_bytes)),
  }

  Workload { ..small, duration: Time { micros: 60 }, sites: small.sites + [busy] }
}
