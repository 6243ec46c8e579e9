// The results of many fleets, which differ only in their seeds. These records are also the format
// of --json with --fleets.
import format { Flat }
import json { Json }
import ./advice { Advice, Goal, Tried, best }
import ./plan { Plan }
import ./policy { Policy }
import ./pool { Budget, Micros }
import ./report { BugReport, PolicyReport, Report }
import ./timing { FleetTimes, Timing, is_miss }

pub type Fleets = Int where 1 <= it <= 10_000

pub data Study {
  seed: Int,  // of the first fleet
  fleets: Fleets,
  devices: Int,  // in each fleet
  deadline_us: Micros?,
  goal_percent: Goal,
  policies: List<PolicyRow>,
  advice: List<Advice>,  // for each of the plan's policies
  best: Best? = none,
  best_name: Text?,  // all that the JSON has of `best`
}

// The best policy, as it's named in the plan, and its row at the recommended budget.
pub data Best { name: Text, row: PolicyRow }

// One policy with one budget. The counts are sums over all the fleets.
pub data PolicyRow {
  name: Text,
  slots: Budget,
  timing: Flat<Timing>,  // of finding every bug that occurred
  caught: Int,
  missed: Int,
  sampled: Int,
  guarded: Int,
  no_slot: Int,
  hogged_share: F64,   // the mean of the fleets' shares
  bugs: List<BugRow>,  // in the same order for every policy
}

pub data BugRow {
  workload: Text,
  site: Text,
  name: Text,
  timing: Flat<Timing>,
  caught: Int,
  missed: Int,
}

pub Study is Json {
  writes_null = true
  advice as "budgets"
  best_name as "best"
  skip best
}

// Tries each of the plan's policies with each of the budgets, or with its own if there are none.
pub fn Study.of(
  plan: Plan,
  budgets: Set<Budget>,
  fleets: Fleets,
  deadline: Micros?,
  goal: Goal,
) -> Study {
  var swept = copy plan
  swept.sweep(budgets)
  rows = run_fleets(swept, fleets, deadline)

  // Each policy's rows are together, in the plan's order.
  width = max(budgets.size, 1)
  tried = List.filled_by(plan.policies.size, number => Tried {
    policy: plan.policies[number].name,
    rows: rows[number * width..(number + 1) * width],
  })

  winner = best(tried, goal).map(found => Best {
    name: tried[found.policy].policy,
    row: tried[found.policy].rows[found.row],
  })

  Study {
    seed: plan.seed,
    fleets,
    devices: plan.devices(),
    deadline_us: deadline,
    goal_percent: goal,
    advice: tried.map(own => own.advice(goal)),
    best: winner,
    best_name: winner?.name,
    policies: rows,
  }
}

pub fn Study.json(self) -> Text { json.pretty(json.encode(self)) + "\n" }

// Returns a row for each of the plan's policies. Each fleet uses all the cores, and they take
// turns, so that only one is ever in memory.
fn run_fleets(plan: Plan, fleets: Fleets, deadline: Micros?) -> List<PolicyRow> {
  // Each fleet is a plain run of the plan, with the next seed.
  claim Report.of.calls.size == fleets
  claim before Report.of(own) {
    own.seed == plan.seed + Report.of.calls.size and identical(own, Plan { ..plan, seed: own.seed })
  }

  // Each fleet in which a bug was never caught counts against the policy.
  claim result.size == plan.policies.size
  claim every index, row in result {
    row.timing.value.shows(Report.of.calls.count(call => has_miss(call.result, index)))
  }

  var sums = List.filled(plan.policies.size, PolicySums {})
  for number in 0..fleets {
    invariant sums.size == plan.policies.size and every index, sum in sums {
      sum.found.misses == Report.of.calls.count(call => has_miss(call.result, index))
    }

    report = Report.of(Plan { ..plan, seed: plan.seed + number })
    for index, edit sum in sums { sum.add(report.policies[index]) }
  }

  List.filled_by(sums.size, index => sums[index].row(plan.policies[index], fleets, deadline))
}

spec fn has_miss(fleet: Report?, policy: Int) -> Bool {
  fleet is some(report) and report.policies.get(policy) is some(own) and is_miss(own.bugs)
}

// What's kept of the fleets so far.
type PolicySums {
  found: FleetTimes = FleetTimes {},
  sampled: Int = 0,
  guarded: Int = 0,
  no_slot: Int = 0,
  hogged_shares: F64 = 0.0,
  bugs: List<BugSums> = [],
}

fn PolicySums.add(edit self, report: PolicyReport) {
  claim @found.misses == old @found.misses + Int(is_miss(report.bugs))

  @found.add(report.bugs)
  @sampled += report.sampled
  @guarded += report.guarded
  @no_slot += report.no_slot
  @hogged_shares += report.hogged_share

  if @bugs.is_empty() {
    @bugs =
      report.bugs.map(bug => BugSums { workload: bug.workload, site: bug.site, name: bug.name })
  }

  for index, edit bug in @bugs { bug.add(report.bugs[index]) }
}

fn PolicySums.row(self, policy: Policy, fleets: Fleets, deadline: Micros?) -> PolicyRow {
  PolicyRow {
    name: policy.name,
    slots: policy.slots,
    timing: Flat(@found.timing(deadline)),
    caught: @bugs.sum(bug => bug.caught),
    missed: @bugs.sum(bug => bug.missed),
    sampled: @sampled,
    guarded: @guarded,
    no_slot: @no_slot,
    hogged_share: @hogged_shares / F64(fleets),
    bugs: @bugs.map(bug => bug.row(deadline)),
  }
}

type BugSums {
  workload: Text,
  site: Text,
  name: Text,
  found: FleetTimes = FleetTimes {},
  caught: Int = 0,
  missed: Int = 0,
}

fn BugSums.add(edit self, report: BugReport) {
  @found.add([report])
  @caught += report.caught
  @missed += report.missed
}

fn BugSums.row(self, deadline: Micros?) -> BugRow {
  BugRow {
    workload: @workload,
    site: @site,
    name: @name,
    timing: Flat(@found.timing(deadline)),
    caught: @caught,
    missed: @missed,
  }
}
