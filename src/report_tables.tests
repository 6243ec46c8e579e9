import random
import ./fixtures { exactly, off_by_one }
import ./plan { Plan }
import ./ranges { Amounts }
import ./workload { Bug, Site, Workload }
import ./worlds { random_policy, random_workload }

// A small, crowded fleet, under a policy for each engine.
fn random_plan(edit rng: random.Rng) -> Plan {
  workload = Workload { ..random_workload(edit rng), devices: rng.between(1, 3) }
  var policies = List.filled_by(2, _ => random_policy(edit rng))
  policies[1].name = "roomy"
  policies[1].slots = 300
  Plan { seed: rng.below(1000), workloads: [workload], policies }
}

// Returns the lines that are under the summary's heading.
fn summary_lines(report: Report) -> List<Text> {
  render(report).split_text("\n\n").list()[1].lines()[1..].map(line => copy line)
}

// With a bug in every allocation, the reasons for its misses say what became of each one.
test "no slot is the refused share of the samples that fit, in any small fleet" (seed: Int) {
  var rng = random.new(seed)
  plan = random_plan(edit rng)
  sites = plan.workloads[0].sites.map(site => Site { ..site, bugs: [off_by_one] })
  report = Report.of(Plan { ..plan, workloads: [Workload { ..plan.workloads[0], sites }] })
  for number, policy in report.policies {
    refused = policy.bugs.sum(bug => bug.missed_as(:no_slot))
    fitted =
      policy.bugs.sum(bug => bug.planted - bug.missed_as(:not_sampled) - bug.missed_as(:too_large))
    [_, _, _, _, _, _, sampled, no_slot, _] =
      summary_lines(report)[number].words().list() else panic("a row has nine cells")
    expect no_slot == if fitted == 0 { "-" } else { percent(F64(refused) / F64(fitted)) }
    expect sampled == (fitted + policy.bugs.sum(bug => bug.missed_as(:too_large))).with_commas()
  }
}

// Each site allocates at least once, and has up to two bugs that are in every allocation.
fn with_sure_bugs(edit rng: random.Rng, workload: Workload) -> Workload {
  sites = workload.sites.map(site => Site {
    ..site,
    allocations: Amounts { low: 1, high: site.allocations.high + 1 },
    bugs: site.bugs.first_items(rng.below(3)).map(bug => Bug { ..bug, one_in: 1 }),
  })

  Workload { ..workload, sites }
}

// It goes at the end of its list, so that nothing else is redrawn.
fn add_absent_bug(edit rng: random.Rng, edit sites: List<Site>) {
  if rng.chance(0.5) {
    sites[rng.below(sites.size)].bugs.push(Bug { ..off_by_one, one_in: 1 << 60 })
  } else {
    sites.push(Site { ..sites[0], allocations: exactly(0), bugs: [off_by_one] })
  }
}

test "bugs that never occur add a line to the summary, and change nothing in it" (seed: Int) {
  var rng = random.new(seed)
  plan = random_plan(edit rng)
  workload = with_sure_bugs(edit rng, plan.workloads[0])
  sure = workload.sites.sum(site => site.bugs.size)
  rows = summary_lines(Report.of(Plan { ..plan, workloads: [workload] }))
  expect rows.size == 2 and rows.all(row => row.words().list()[2].ends_with("/{sure}"))

  var sites = copy workload.sites
  for absent, words in ["1 bug", "2 bugs", "3 bugs"] {
    add_absent_bug(edit rng, edit sites)
    report = Report.of(Plan { ..plan, workloads: [Workload { ..workload, sites }] })
    expect summary_lines(report) == rows + ["Left out: {words} that never occurred."]
    expect render(report).count("Bug: ") == sure + absent + 1
  }
}
