import random
import ./device { Device }
import ./dice { Dice }
import ./fixtures { always_buggy, at, bug_of, eager, exactly, hog_after, off_by_one }
import ./outcomes { Miss, Outcomes }
import ./pool { PageBytes }
import ./ranges { Amounts, Time, Times }
import ./squad { Model }
import ./workload { Bug, Site }
import ./worlds {
  larger_budgets, random_page_bytes, random_policy, random_workload, workload_to_fill,
}

// Some are new, and some are an earlier one with another edge or budget.
fn random_policies(edit rng: random.Rng) -> List<Policy> {
  var policies = List<Policy>()
  for _ in 0..rng.between(1, 4) {
    fresh = Policy { ..random_policy(edit rng), unseen_boost: [1, 1, 2, 100][rng.below(4)] }
    earlier = policies.last() else fresh
    choices = [
      fresh,
      Policy { ..earlier, edge: fresh.edge },
      Policy { ..earlier, slots: fresh.slots },
    ]
    policies.push(choices[rng.below(3)])
  }

  policies
}

fn all_in_groups(policies: [Policy], workload: Workload) -> List<Group> {
  groups_of(policies, List.filled_by(policies.size, number => Size(number)), workload)
}

// Returns the totals that both ways agree on.
fn compare(
  workload: Workload,
  page_bytes: PageBytes,
  policies: [Policy],
  dice: Dice,
  window: Size,
) -> List<Totals> {
  model = Model.new(workload, page_bytes)
  squad = Squad.new(model, dice, 0)
  var agreed = List<Totals>()
  for group in all_in_groups(policies, workload) {
    for (number, totals) in group.run(squad, hog_after, window) {
      policy = policies[number]
      var expected = Totals.new(workload, policy.limits(page_bytes))
      for lane in 0..workload.devices {
        device = Device.new(workload, page_bytes, dice.at(lane))
        expected.add(Totals.of(device.run(policy, hog_after)))
      }

      expect totals == expected
      agreed.push(totals)
    }
  }

  expect agreed.size == policies.size
  agreed
}

fn compare_in_small_world(seed: Int) -> List<Totals> {
  var rng = random.new(seed)
  page_bytes = random_page_bytes(edit rng)
  workload = Workload { ..random_workload(edit rng, page_bytes), devices: rng.between(1, lanes) }
  compare(workload, page_bytes, random_policies(edit rng), Dice.new(seed), rng.between(1, 60))
}

// `stet test --for 2m` tries many more of these.
test "a squad agrees with its devices in any small world" (seed: Int) {
  _ = compare_in_small_world(seed)
}

test "a squad agrees with its devices in 400 small worlds, which have every kind of verdict" {
  var bugs = List<Outcomes>()
  for seed in 0..400 {
    for totals in compare_in_small_world(seed) { bugs.extend(totals.bugs) }
  }

  expect Miss.all.all(reason => bugs.any(bug => bug.missed_as(reason) > 0))
  expect bugs.any(bug => bug.at_guard > 0) and bugs.any(bug => bug.in_freed_slot > 0)
}

// The bugs are rare enough that some squads have no crash, and others have one at just some edges.
test "a squad agrees with its devices under policies that crash, alone or among others" {
  var crashes = Set<Int>()
  for seed in 0..300 {
    var rng = random.new(seed)
    (small, one_in) = (random_workload(edit rng), [1, 10, 100][seed % 3])
    sites =
      small.sites.map(site => Site { ..site, bugs: site.bugs.map(bug => Bug { ..bug, one_in }) })
    workload = Workload { ..small, devices: rng.between(1, lanes), sites }
    others = random_policies(edit rng)
    crashing = others.map(policy => Policy { ..policy, on_catch: :crash })
    _ = compare(workload, 4096, crashing + others, Dice.new(seed), rng.between(1, 60))
    for totals in compare(workload, 4096, crashing, Dice.new(seed), rng.between(1, 60)) {
      crashes.add(totals.bugs.sum(bug => bug.caught()))
    }
  }

  expect crashes == Set.of(List.filled_by(lanes + 1, count => count))
}

test "a squad isn't run on to the end after every policy has crashed, even with no slot to give" {
  bug = each(off_by_one, bug_of(:use_after_free(at(100_000))))
  endless = Site { ..always_buggy.sites[0], allocations: exactly(1 << 40), bugs: [bug] }
  workload = Workload { ..always_buggy, duration: Time { micros: 1 << 47 }, sites: [endless] }
  quarantine = Time { micros: each(200_000, 1 << 47) }
  policy = Policy { ..eager, slots: 16, quarantine, on_catch: :crash }
  expect compare(workload, 4096, [policy], Dice.new(1), 50)[0].bugs[0].caught() == lanes
}

// Stretches a workload's times, so that estimates are often doubtful, and has its first site make
// enough allocations for leaps.
fn enlarge(workload: Workload, factor: Int) -> Workload {
  var sites = workload.sites.map(site => Site {
    ..site,
    during: site.during.map(during => stretch(during, factor)),
    lifetime: stretch(site.lifetime, factor),
  })

  sites[0].allocations = Amounts { low: 1000, high: 4000 }
  Workload { ..workload, duration: Time { micros: workload.duration.micros * factor }, sites }
}

fn stretch(times: Times, factor: Int) -> Times {
  Times { low: times.low * factor, high: times.high * factor }
}

test "a squad agrees with its devices when their runs are long and busy" {
  for seed in 0..40 {
    var rng = random.new(seed)
    factor = [1, 1000, 1 << 41][rng.below(3)]
    page_bytes = random_page_bytes(edit rng)
    workload = Workload {
      ..enlarge(random_workload(edit rng, page_bytes), factor),
      devices: rng.between(1, 3),
    }

    policies = random_policies(edit rng).map(policy => Policy {
      ..policy,
      quarantine: Time { micros: policy.quarantine.micros * factor },
    })

    _ = compare(workload, page_bytes, policies, Dice.new(seed), rng.between(1, 60))
  }
}

test "a squad agrees with its devices when gaps and sizes are too large to estimate" {
  for seed in 0..30 {
    var rng = random.new(seed)
    small = random_workload(edit rng)
    sites = small.sites.map(site => Site {
      ..site,
      allocations: Amounts { low: 1 << 40, high: 1 << 44 },
      size: if rng.chance(0.5) { site.size } else { Amounts { low: 1, high: 1 << 60 } },
      bugs: if rng.chance(0.5) { copy site.bugs } else { [] },
    })

    sampling: Sampling = if seed % 3 == 0 { :per_bytes(1 << 60) } else { :one_in(1 << 40) }
    workload = Workload {
      ..small,
      devices: rng.between(1, lanes),
      sites: if sampling is :one_in(_) {
        sites
      } else {
        sites.map(site => Site { ..site, allocations: Amounts { low: 0, high: 30 } })
      },
    }

    policies = random_policies(edit rng).map(policy => Policy { ..policy, sampling })
    _ = compare(workload, 4096, policies, Dice.new(seed), rng.between(1, 60))
  }
}

test "a squad agrees with its devices when it's refused for several leaps in a row" {
  site = Site { ..always_buggy.sites[0], allocations: exactly(70_000), lifetime: at(900) }
  workload = Workload { ..always_buggy, devices: 2, sites: [site] }
  _ = compare(workload, 4096, [Policy { ..eager, slots: 2 }], Dice.new(1), 50)
}

test "a squad agrees with its devices when it uses up a larger budget, and reuses it" {
  slots = each(larger_budgets)
  var found = List<Totals>()
  for seed in 0..6 {
    var rng = random.new(seed + 10 * slots)
    page_bytes = random_page_bytes(edit rng)
    workload = Workload { ..workload_to_fill(edit rng, page_bytes, slots), devices: lanes }
    unseen_reserve = [0, 1, slots / 2][seed % 3]
    policies = random_policies(edit rng).map(policy => Policy { ..policy, slots, unseen_reserve })
    found.append(compare(workload, page_bytes, policies, Dice.new(seed), rng.between(1, 300)))
  }

  expect found.any(totals => {
    totals.most_slots_used == slots and totals.no_slot > 0 and totals.guarded > 2 * lanes * slots
  })
}

test "policies share samples if they sample alike, and a trial if only their edges differ" {
  var rng = random.new(1)
  first = Policy { ..random_policy(edit rng), sampling: :one_in(5), unseen_boost: 1 }
  policies = [
    first,
    Policy { ..first, sampling: :per_bytes(5) },
    Policy { ..first, slots: first.slots + 1 },
    Policy { ..first, edge: :alternate },
    first,  // This one is left out.
    Policy { ..first, unseen_boost: 2 },
    Policy { ..first, unseen_boost: 2, slots: first.slots + 1 },
    Policy { ..first, unseen_boost: 2, edge: :alternate },
  ]
  groups = groups_of(policies, [0, 1, 2, 3, 5, 6, 7], random_workload(edit rng))
  expect groups.map(group => group.setups.map(setup => setup.numbers))
    == [[[0, 3], [2]], [[1]], [[5, 7]], [[6]]]
}
