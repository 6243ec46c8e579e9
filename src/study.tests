import random
import ./ranges { Amounts, Time }
import ./workload { Bug, Site, Workload }
import ./worlds { random_policy, random_workload }

// Its bugs are rare enough that they occur in some fleets and not in others.
fn random_plan(edit rng: random.Rng) -> Plan {
  workloads = List.filled_by(rng.between(1, 2), number => {
    workload = random_workload(edit rng)
    sites = workload.sites.map(site => Site {
      ..site,
      allocations: Amounts { low: 0, high: rng.below(5) },
      bugs: site.bugs.first_items(2).map(bug => Bug { ..bug, one_in: rng.between(1, 12) }),
    })

    Workload { ..workload, name: "app {number}", devices: rng.between(1, 3), sites }
  })

  policies =
    List.filled_by(3, number => Policy { ..random_policy(edit rng), name: "policy {number}" })
  Plan { seed: rng.between(-20, 20), hog_after: Time { micros: 5 }, workloads, policies }
}

const never_caught = Int.max_value()

// The ticket's rules, word for word. It's given each fleet's bugs.
fn plain_timing(fleets: [List<BugReport>], deadline: Micros?) -> Flat<Timing> {
  var times = List<Int>()
  for bugs in fleets {
    own = bugs.filter(bug => bug.planted > 0).map(bug => Int(bug.first_catch_us else never_caught))
    if own.max() is some(latest) { times.push(latest) }
  }

  times.sort()
  counted = times.size
  Flat(Timing {
    counted,
    on_time: times.count(time => time != never_caught and time <= (deadline else time)),
    median_us: if counted == 0 { none } else { Micros.of(times[(counted - 1) / 2]) },
    p90_us: if counted == 0 { none } else { Micros.of(times[(9 * counted - 1) / 10]) },
  })
}

fn plain_row(runs: [PolicyReport], deadline: Micros?) -> PolicyRow {
  PolicyRow {
    name: runs[0].name,
    slots: runs[0].slots,
    timing: plain_timing(runs.map(run => copy run.bugs), deadline),
    caught: runs.sum(run => run.bugs.sum(bug => bug.caught)),
    missed: runs.sum(run => run.bugs.sum(bug => bug.missed)),
    sampled: runs.sum(run => run.sampled),
    guarded: runs.sum(run => run.guarded),
    no_slot: runs.sum(run => run.no_slot),
    hogged_share: runs.sum(run => run.hogged_share) / F64(runs.size),
    bugs: List.filled_by(runs[0].bugs.size, index => BugRow {
      workload: runs[0].bugs[index].workload,
      site: runs[0].bugs[index].site,
      name: runs[0].bugs[index].name,
      timing: plain_timing(runs.map(run => copy run.bugs[index..index + 1]), deadline),
      caught: runs.sum(run => run.bugs[index].caught),
      missed: runs.sum(run => run.bugs[index].missed),
    }),
  }
}

test "many fleets give the figures of as many plain runs" (seed: Int) {
  var rng = random.new(seed)
  plan = random_plan(edit rng)
  fleets = rng.between(1, 12)
  deadline: Micros? = if rng.chance(0.7) { rng.below(60) } else { none }
  runs = List.filled_by(fleets, number => Report.of(Plan { ..plan, seed: plan.seed + number }))
  expect run_fleets(plan, fleets, deadline)
    == List.filled_by(3, index => plain_row(runs.map(run => copy run.policies[index]), deadline))
}

test "each policy is advised from its own rows, as if it had been run alone with each budget" (
  seed: Int,
) {
  var rng = random.new(seed)
  plan = random_plan(edit rng)
  budgets = Set.of(List.filled_by(rng.below(4), _ => Budget(rng.below(6))))
  (fleets, goal) = (rng.between(1, 4), rng.between(1, 60))
  study = Study.of(plan, budgets, fleets, none, goal)

  var winners = List<(Int, Int, Int)>()
  for number, policy in plan.policies {
    var smallest: Budget? = none, larger_that_fail = List<Budget>()
    tried: List<Budget> = if budgets.is_empty() { [policy.slots] } else { budgets.keys().sorted() }
    for slots in tried {
      row = run_fleets(Plan { ..plan, policies: [Policy { ..policy, slots }] }, fleets, none)[0]
      Timing { counted, on_time, .. } = row.timing.value
      if counted > 0 and 100 * on_time / counted >= goal {
        smallest = smallest else slots
        winners.push((slots, row.sampled, number))
      } else if smallest is not none {
        larger_that_fail.push(slots)
      }
    }

    expect study.budgets[number] == Advice { policy: policy.name, smallest, larger_that_fail }
  }

  expect study.best == winners.min().map(((_, _, number)) => "policy {number}")
}
