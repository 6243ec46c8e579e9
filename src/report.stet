// The results of a whole plan. These records are also the format of --json.
import json { Json }
import ./fleet
import ./outcomes { Miss, Outcomes }
import ./plan { Plan }
import ./pool { Micros }
import ./totals { Totals }
import ./workload { Workload }

pub data Report { seed: Int, devices: Int, hog_after_us: Micros, policies: List<PolicyReport> }

pub data PolicyReport {
  name: Text,
  slots: Int,
  most_slots_used: Int = 0,
  sampled: Int = 0,
  guarded: Int = 0,
  no_slot: Int = 0,
  hogged_share: F64 = 0.0,     // of the time of all the slots in the fleet's budget
  hogs: List<HogReport> = [],  // worst first
  bugs: List<BugReport> = [],  // in the same order for every policy
}

// One site's long-lived blocks. The means are over the devices that run its workload.
pub data HogReport {
  workload: Text,
  site: Text,
  blocks: Int,
  hogged_share: F64,
  mean_slots: F64,
  mean_slots_at_end: F64,
}

pub data BugReport {
  workload: Text,
  site: Text,
  name: Text,
  planted: Int,
  caught: Int,
  at_guard: Int,
  in_freed_slot: Int,
  missed: Int,
  misses: Map<Text, Int>,  // by the name of the reason
  devices_that_caught: Int,
  first_catch_us: Micros?,
  device_hours_per_catch: F64?,
}

pub Report is Json { writes_null = true }
pub BugReport is Json { writes_null = true }

pub fn Report.of(plan: Plan) -> Report {
  claim keep_the_rules(result.policies, plan)

  var policies =
    plan.policies.map(policy => PolicyReport { name: policy.name, slots: policy.slots })
  fleet_micros = plan.workloads.sum(workload => device_micros(workload))
  for index, workload in plan.workloads {
    for policy, totals in fleet.simulate(plan, index) {
      policies[policy].add(workload, totals, fleet_micros)
    }
  }

  for edit policy in policies { policy.hogs.sort_by(hog => -hog.hogged_share) }

  Report { seed: plan.seed, hog_after_us: plan.hog_after.micros, devices: plan.devices(), policies }
}

// Each policy is within its budget, and each bug's catches and misses add up to its occurrences.
pub spec fn keep_the_rules(reports: [PolicyReport], plan: Plan) -> Bool {
  reports.size == plan.policies.size and every number, report in reports {
    report.name == plan.policies[number].name
      and report.slots == plan.policies[number].slots
      and report.most_slots_used <= report.slots
      and add_up(report.bugs)
  }
}

spec fn add_up(bugs: [BugReport]) -> Bool {
  every bug in bugs { bug.caught + bug.missed == bug.planted }
}

// Returns how long a workload's devices run for, all added together.
fn device_micros(workload: Workload) -> F64 {
  F64(workload.devices) * F64(workload.duration.micros)
}

fn PolicyReport.add(edit self, workload: Workload, totals: Totals, fleet_micros: F64) {
  claim @most_slots_used == max(old @most_slots_used, totals.most_slots_used)
  claim if add_up(old @bugs) { add_up(@bugs) }

  @most_slots_used = max(@most_slots_used, totals.most_slots_used)
  @sampled += totals.sampled
  @guarded += totals.guarded
  @no_slot += totals.no_slot

  // This is exact, so the limits on the floats below take off nothing but their rounding.
  budget_micros = i128(workload.devices) * workload.duration.micros * @slots
  if totals.hogs.values().sum(hogs => hogs.slot_micros) > budget_micros {
    panic("hogs hold no more than all of the budget's time")
  }

  var next_bug = 0
  for index, site in workload.sites {
    if totals.hogs.get(index) is some(hogs) {
      hogged_share = min(F64(hogs.slot_micros) / (fleet_micros * F64(@slots)), 1.0)
      @hogged_share = min(@hogged_share + hogged_share, 1.0)
      @hogs.push(HogReport {
        workload: workload.name,
        site: site.name,
        blocks: hogs.blocks,
        hogged_share,
        mean_slots: min(F64(hogs.slot_micros) / device_micros(workload), F64(@slots)),
        mean_slots_at_end: F64(hogs.live_at_end) / F64(workload.devices),
      })
    }

    for bug in site.bugs {
      @bugs.push(BugReport.new(workload, site.name, bug.name, totals.bugs[next_bug]))
      next_bug += 1
    }
  }
}

fn BugReport.new(workload: Workload, site: Str, name: Str, outcomes: Outcomes) -> BugReport {
  claim result.planted == outcomes.planted and result.caught == outcomes.caught()
  claim result.caught + result.missed == result.planted

  device_hours = device_micros(workload) / F64(1h.micros())
  caught = outcomes.caught()
  BugReport {
    workload: workload.name,
    site,
    name,
    planted: outcomes.planted,
    caught,
    at_guard: outcomes.at_guard,
    in_freed_slot: outcomes.in_freed_slot,
    missed: outcomes.missed(),
    misses: Map.of(Miss.all, reason => (copy reason.name, outcomes.missed_as(reason))),
    devices_that_caught: outcomes.devices,
    first_catch_us: outcomes.first_catch,
    device_hours_per_catch: if caught > 0 { device_hours / F64(caught) } else { none },
  }
}

pub fn BugReport.missed_as(self, reason: Miss) -> Int {
  @misses.get(reason.name) else panic("a report lists every reason")
}

// Returns none unless there are bugs, and each of them was caught.
pub fn all_found_by(bugs: [BugReport]) -> Micros? {
  if bugs.any(bug => bug.caught == 0) { return none }
  bugs.filter_map(bug => bug.first_catch_us).max()
}

pub fn Report.json(self) -> Text { json.pretty(json.encode(self)) + "\n" }
