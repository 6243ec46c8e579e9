import random
import ./ranges { Amounts, Time }
import ./study_tables
import ./workload { Bug, Site, Workload }
import ./worlds { random_policy, random_workload }

// Its bugs are rare enough that they occur in some fleets and not in others.
fn random_plan(edit rng: random.Rng) -> Plan {
  workloads = List.filled_by(rng.between(1, 2), number => {
    workload = random_workload(edit rng)
    sites = workload.sites.map(site => Site {
      ..site,
      allocations: Amounts { low: 0, high: rng.below(5) },
      bugs: site.bugs.first_items(2).map(bug => Bug { ..bug, one_in: rng.between(1, 12) }),
    })

    Workload { ..workload, name: "app {number}", devices: rng.between(1, 3), sites }
  })

  policies =
    List.filled_by(3, number => Policy { ..random_policy(edit rng), name: "policy {number}" })
  Plan { seed: rng.between(-20, 20), hog_after: Time { micros: 5 }, workloads, policies }
}

const never_caught = Int.max_value()

// The plain version of "on time", the median and the 90th, as README.md defines them. It's given
// each fleet's bugs.
fn plain_timing(fleets: [List<BugReport>], deadline: Micros?) -> Flat<Timing> {
  var times = List<Int>()
  for bugs in fleets {
    own = bugs.filter(bug => bug.planted > 0).map(bug => Int(bug.first_catch_us else never_caught))
    if own.max() is some(latest) { times.push(latest) }
  }

  times.sort()
  counted = times.size
  Flat(Timing {
    counted,
    on_time: times.count(time => time != never_caught and time <= (deadline else time)),
    median_us: if counted == 0 { none } else { Micros.of(times[(counted - 1) / 2]) },
    p90_us: if counted == 0 { none } else { Micros.of(times[(9 * counted - 1) / 10]) },
  })
}

fn plain_row(runs: [PolicyReport], deadline: Micros?) -> PolicyRow {
  PolicyRow {
    name: runs[0].name,
    slots: runs[0].slots,
    timing: plain_timing(runs.map(run => copy run.bugs), deadline),
    caught: runs.sum(run => run.bugs.sum(bug => bug.caught)),
    missed: runs.sum(run => run.bugs.sum(bug => bug.missed)),
    sampled: runs.sum(run => run.sampled),
    guarded: runs.sum(run => run.guarded),
    no_slot: runs.sum(run => run.no_slot),
    hogged_share: runs.sum(run => run.hogged_share) / F64(runs.size),
    bugs: List.filled_by(runs[0].bugs.size, index => BugRow {
      workload: runs[0].bugs[index].workload,
      site: runs[0].bugs[index].site,
      name: runs[0].bugs[index].name,
      timing: plain_timing(runs.map(run => copy run.bugs[index..index + 1]), deadline),
      caught: runs.sum(run => run.bugs[index].caught),
      missed: runs.sum(run => run.bugs[index].missed),
    }),
  }
}

test "many fleets give the figures of as many plain runs" (seed: Int) {
  var rng = random.new(seed)
  plan = random_plan(edit rng)
  fleets = rng.between(1, 12)
  deadline: Micros? = if rng.chance(0.7) { rng.below(60) } else { none }
  runs = List.filled_by(fleets, number => Report.of(Plan { ..plan, seed: plan.seed + number }))
  expect run_fleets(plan, fleets, deadline)
    == List.filled_by(3, index => plain_row(runs.map(run => copy run.policies[index]), deadline))
}

test "each policy is advised from its own rows, as if it had been run alone with each budget" (
  seed: Int,
) {
  var rng = random.new(seed)
  plan = random_plan(edit rng)
  budgets = Set.of(List.filled_by(rng.below(4), _ => Budget(rng.below(6))))
  (fleets, goal) = (rng.between(1, 4), rng.between(1, 60))
  study = Study.of(plan, budgets, fleets, none, goal)

  var winners = List<(Int, Int, Int)>()
  for number, policy in plan.policies {
    var smallest: Budget? = none, larger_that_fail = List<Budget>()
    tried: List<Budget> = if budgets.is_empty() { [policy.slots] } else { budgets.keys().sorted() }
    for slots in tried {
      row = run_fleets(Plan { ..plan, policies: [Policy { ..policy, slots }] }, fleets, none)[0]
      Timing { counted, on_time, .. } = row.timing.value
      if counted > 0 and 100 * on_time / counted >= goal {
        smallest = smallest else slots
        winners.push((slots, row.sampled, number))
      } else if smallest is not none {
        larger_that_fail.push(slots)
      }
    }

    expect study.advice[number] == Advice { policy: policy.name, smallest, larger_that_fail }
  }

  expect study.best_name == winners.min().map(((_, _, number)) => "policy {number}")
  expect study.best.map(own => (own.row.slots, own.row.sampled, copy own.name))
    == winners.min().map(((slots, sampled, number)) => (Budget(slots), sampled, "policy {number}"))
}

// Each bug has its own name, and some have characters that a table doesn't show. One policy is
// named like another's row.
fn with_odd_names(plan: Plan) -> Plan {
  var (workloads, policies) = (copy plan.workloads[..], copy plan.policies[..])
  for edit workload in workloads {
    for place, edit site in workload.sites {
      site.name = "site {place}"
      for number, edit bug in site.bugs { bug.name = ["bug", "odd\nbug"][number] }
    }
  }

  for number, edit policy in policies { policy.name = ["a", "a@2", "b"][number] }
  Plan { ..plan, workloads, policies }
}

// Reads the printed report as a team would. Returns the lines that have to follow its verdict.
fn warnings_due(sections: [Str], verdict: Str, is_swept: Bool, goal: Int) -> List<Text> {
  best = verdict.strip_prefix("Best: ") else return []
  [policy, _, slots, _] = best.replace(",", "").words().list() else panic("it names a budget")
  name = if is_swept { "{policy}@{slots}" } else { "{policy}" }

  var due = List<Text>()
  for section in sections {
    lines = section.lines()
    title = lines[0].strip_prefix("Bug: ") else continue
    row = lines.first_where(line => line.words().first() == name) else panic("it has a row")
    figures = row.words().get(1) else panic("a row has its fleets")
    [on_time, counted] =
      figures.split('/').filter_map(part => part.to_int()) else panic("they're a fraction")
    if counted > 0 and 100 * on_time / counted < goal {
      due.push("Short of the goal: {title.cut_last(',').0}, on time in {figures} fleets.")
    }
  }

  due
}

test "a report ends by naming just the bugs whose own tables show the best policy falling short" {
  var counts = Set<Int>()
  for seed in 0..200 {
    var rng = random.new(seed)
    plan = with_odd_names(random_plan(edit rng))
    budgets = Set.of(List.filled_by(rng.below(4), _ => Budget(rng.below(9))))
    deadline: Micros? = if rng.chance(0.5) { rng.below(60) } else { none }
    goal = [1, 10, 25, 33, 34, 50][rng.below(6)]
    report = study_tables.render(Study.of(plan, budgets, rng.between(1, 12), deadline, goal))

    // The last section has a title, headings and a row for each policy, and then the verdict.
    sections = report.split_text("\n\n").list()
    ending = sections[sections.size - 1].lines()[2 + plan.policies.size..]
    due = warnings_due(sections, ending[0], not budgets.is_empty(), goal)
    expect ending[1..].map(line => copy line) == due
    if ending[0].starts_with("Best") { counts.add(due.size) }
  }

  expect [0, 1, 2, 3].all(count => counts.has(count))
}
