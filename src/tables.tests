import random
import ./plan { Plan }
import ./ranges { Amounts }
import ./workload { Bug, Site, Workload }
import ./worlds { random_policy, random_workload }

const constant_bug = Bug { name: "bug", one_in: 1, access: :overflow(Amounts { low: 1, high: 1 }) }

// A small, crowded fleet, under a policy for each engine.
fn random_plan(edit rng: random.Rng) -> Plan {
  workload = Workload { ..random_workload(edit rng), devices: rng.between(1, 3) }
  var policies = List.filled_by(2, _ => random_policy(edit rng))
  policies[1].name = "roomy"
  policies[1].slots = 300
  Plan { seed: rng.below(1000), workloads: [workload], policies }
}

// Returns the lines that are under the summary's heading.
fn summary_lines(report: Report) -> List<Text> {
  render(report).split_text("\n\n").list()[1].lines()[1..].map(line => copy line)
}

// With a bug in every allocation, the reasons for its misses say what became of each one.
test "no slot is the refused share of the samples that fit, in any small fleet" (seed: Int) {
  var rng = random.new(seed)
  plan = random_plan(edit rng)
  sites = plan.workloads[0].sites.map(site => Site { ..site, bugs: [constant_bug] })
  report = Report.of(Plan { ..plan, workloads: [Workload { ..plan.workloads[0], sites }] })
  for number, policy in report.policies {
    refused = policy.bugs.sum(bug => bug.missed_as(:no_slot))
    fitted =
      policy.bugs.sum(bug => bug.planted - bug.missed_as(:not_sampled) - bug.missed_as(:too_large))
    [_, _, _, _, _, _, sampled, no_slot, _] =
      summary_lines(report)[number].words().list() else panic("a row has nine cells")
    expect no_slot == if fitted == 0 { "-" } else { percent(F64(refused) / F64(fitted)) }
    expect sampled == (fitted + policy.bugs.sum(bug => bug.missed_as(:too_large))).with_commas()
  }
}
