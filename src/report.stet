// The results of a whole plan. These records are also the format of --json.
import json { Json }
import ./fleet
import ./outcomes { Miss, Outcomes }
import ./plan { Plan }
import ./pool { Micros }
import ./tally { Tally }
import ./workload { Workload }

pub data Report { seed: Int, devices: Int, policies: List<PolicyReport> }

pub data PolicyReport {
  name: Text,
  slots: Int,
  most_slots_used: Int = 0,
  sampled: Int = 0,
  guarded: Int = 0,
  no_slot: Int = 0,
  bugs: List<BugReport> = [],  // in the same order for every policy
}

pub data BugReport {
  workload: Text,
  site: Text,
  name: Text,
  planted: Int,
  caught: Int,
  at_guard: Int,
  in_freed_slot: Int,
  missed: Int,
  misses: Map<Text, Int>,  // by the name of the reason
  devices_that_caught: Int,
  first_catch_us: Micros?,
  device_hours_per_catch: F64?,
}

pub Report is Json { writes_null = true }
pub BugReport is Json { writes_null = true }

pub fn Report.of(plan: Plan) -> Report {
  var policies =
    plan.policies.map(policy => PolicyReport { name: policy.name, slots: policy.slots })
  for index, workload in plan.workloads {
    for policy, tally in fleet.simulate(plan, index) { policies[policy].add(workload, tally) }
  }

  Report {
    seed: plan.seed,
    devices: plan.workloads.sum(workload => Int(workload.devices)),
    policies,
  }
}

fn PolicyReport.add(edit self, workload: Workload, tally: Tally) {
  @most_slots_used = max(@most_slots_used, tally.most_slots_used)
  for index, counts in tally.sites {
    site = workload.sites[index]
    @sampled += counts.sampled
    @guarded += counts.guarded
    @no_slot += counts.no_slot
    for bug, outcomes in counts.bugs {
      @bugs.push(BugReport.new(workload, site.name, site.bugs[bug].name, outcomes))
    }
  }
}

fn BugReport.new(workload: Workload, site: Str, name: Str, outcomes: Outcomes) -> BugReport {
  claim result.planted == outcomes.planted and result.caught == outcomes.caught()
  claim result.caught + result.missed == result.planted

  device_hours = F64(workload.devices) * F64(workload.duration.micros) / F64(1h.micros())
  caught = outcomes.caught()
  BugReport {
    workload: workload.name,
    site,
    name,
    planted: outcomes.planted,
    caught,
    at_guard: outcomes.at_guard,
    in_freed_slot: outcomes.in_freed_slot,
    missed: outcomes.missed(),
    misses: Map.of(Miss.all, reason => (copy reason.name, outcomes.missed_as(reason))),
    devices_that_caught: outcomes.devices,
    first_catch_us: outcomes.first_catch,
    device_hours_per_catch: if caught > 0 { device_hours / F64(caught) } else { none },
  }
}

pub fn BugReport.missed_as(self, reason: Miss) -> Int {
  @misses.get(reason.name) else panic("a report lists every reason")
}

pub fn Report.json(self) -> Text { json.pretty(json.encode(self)) + "\n" }
