import ./outcomes { Outcomes }
import ./ranges { Amounts, Time, Times }
import ./workload { Access, Bug, Site }

fn exactly(n: Amount) -> Amounts { Amounts { low: n, high: n } }

fn at(time: Micros) -> Times { Times { low: time, high: time } }

// A site that allocates one block of 20 bytes.
fn block_at(time: Micros, lifetime: Micros, bugs: [Access] = []) -> Site {
  Site {
    name: "site",
    allocations: exactly(1),
    during: at(time),
    size: exactly(20),
    lifetime: at(lifetime),
    bugs: bugs.map(access => Bug { name: "bug", one_in: 1, access }),
  }
}

const eager = Policy {
  name: "eager",
  slots: 1,
  quarantine: Time { micros: 0 },
  sampling: :one_in(1),
  edge: :right,
}

fn run_for_100us(sites: List<Site>, policy: Policy = eager) -> Tally {
  workload = Workload { name: "app", devices: 1, duration: Time { micros: 100 }, sites }
  Device.new(workload, 4096, Dice.new(1)).run(policy)
}

// The outcomes of the last site's first bug.
fn outcomes(sites: List<Site>, policy: Policy = eager) -> Outcomes {
  run_for_100us(sites, policy).sites[sites.size - 1].bugs[0]
}

test "an overflow is caught only if it crosses the alignment's gap" {
  expect outcomes([block_at(5, 9, [:overflow(exactly(12))])]).missed_as(:short_of_guard) == 1
  caught = outcomes([block_at(5, 9, [:overflow(exactly(13))])])
  expect caught.at_guard == 1 and caught.first_catch == 5
}

test "an underflow is caught only at the left edge" {
  site = block_at(5, 9, [:underflow(exactly(1))])
  expect outcomes([site]).missed_as(:short_of_guard) == 1
  expect outcomes([site], Policy { ..eager, edge: :left }).at_guard == 1
}

test "an access that jumps the guard is caught only if the next slot is freed" {
  policy = Policy { ..eager, slots: 2, edge: :left }
  site = block_at(5, 9, [:underflow(exactly(4097))])
  expect outcomes([site], policy).missed_as(:past_guard) == 1
  expect outcomes([block_at(0, 6), site], policy).missed_as(:past_guard) == 1
  expect outcomes([block_at(0, 5), site], policy).in_freed_slot == 1
}

test "a use after free is caught until the slot is reused, which a quarantine delays" {
  site = block_at(0, 10, [:use_after_free(at(20))])
  expect outcomes([block_at(30, 50), site]).first_catch == 30
  expect outcomes([block_at(29, 50), site]).missed_as(:slot_reused) == 1

  patient = Policy { ..eager, quarantine: Time { micros: 20 } }
  expect outcomes([block_at(29, 50), site], patient).in_freed_slot == 1
}

test "a use after free that's due when the run ends is missed" {
  expect outcomes([block_at(0, 10, [:use_after_free(at(89))])]).first_catch == 99
  expect outcomes([block_at(0, 10, [:use_after_free(at(90))])]).missed_as(:run_ended) == 1
}

test "a block that isn't guarded hides its bug" {
  site = block_at(5, 9, [:overflow(exactly(100))])
  expect outcomes([block_at(0, 6), site]).missed_as(:no_slot) == 1
  expect outcomes([Site { ..site, size: exactly(4097) }]).missed_as(:too_large) == 1
  expect outcomes([site], Policy { ..eager, sampling: :one_in(1 << 60) }).missed_as(:not_sampled)
    == 1
}

test "the largest counts, times and distances don't overflow" {
  most = 1 << 60
  accesses: List<Access> = [
    :overflow(exactly(most)),
    :underflow(exactly(most)),
    :use_after_free(at(most)),
  ]
  site = Site { ..block_at(0, most, accesses), allocations: exactly(most), during: none }
  workload = Workload { name: "app", devices: 1, duration: Time { micros: most }, sites: [site] }
  policy = Policy {
    ..eager,
    slots: (1 << 32) - 1,
    quarantine: Time { micros: most },
    sampling: :one_in(1 << 54),
  }

  tally = Device.new(workload, 65536, Dice.new(1)).run(policy).sites[0]
  expect tally.guarded > 0 and tally.bugs.all(bug => bug.planted == most and bug.caught() == 0)
}
