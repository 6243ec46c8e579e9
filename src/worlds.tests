// Random workloads and policies, for the tests that compare one version of the code with another.
import random
import ./policy { EdgeChoice, Policy }
import ./ranges { Amounts, Time, Times }
import ./workload { Access, Bug, Site, Workload }

// A small, crowded world that's drawn from a seed, so that times often tie and slots run out.
pub fn random_workload(edit rng: random.Rng) -> Workload {
  duration = rng.between(1, 60)
  sites = List.filled_by(rng.between(1, 4), _ => {
    start = rng.below(duration)
    Site {
      name: "site",
      copies: rng.between(1, 3),
      allocations: Amounts { low: 0, high: rng.below(25) },
      during: if rng.chance(0.5) {
        Times { low: start, high: rng.between(start, duration) }
      } else {
        none
      },
      size: [
        Amounts { low: 20, high: 20 },
        Amounts { low: 1, high: 64 },
        Amounts { low: 4094, high: 4098 },
      ][rng.below(3)],
      alignment: [1, 16, 4096][rng.below(3)],
      lifetime: Times { low: 1, high: [2, 10, 80][rng.below(3)] },
      bugs: List.filled_by(rng.below(4), _ => random_bug(edit rng)),
    }
  })

  Workload { name: "app", devices: 1, duration: Time { micros: duration }, sites }
}

fn random_bug(edit rng: random.Rng) -> Bug {
  bytes = Amounts { low: 1, high: [1, 30, 20_000][rng.below(3)] }
  accesses: List<Access> = [
    :overflow(bytes),
    :underflow(bytes),
    :use_after_free(Times { low: 0, high: 12 }),
  ]
  Bug { name: "bug", one_in: rng.between(1, 4), access: accesses[rng.below(3)] }
}

pub fn random_policy(edit rng: random.Rng) -> Policy {
  Policy {
    name: "policy",
    slots: rng.below(6),
    quarantine: Time { micros: rng.below(8) },
    sampling: if rng.chance(0.7) {
      :one_in(rng.between(1, 4))
    } else {
      :per_bytes(rng.between(1, 150))
    },
    edge: EdgeChoice.all[rng.below(4)],
    unseen_boost: rng.between(1, 4),
    unseen_reserve: [0, 0, 1, 3][rng.below(4)],
  }
}
