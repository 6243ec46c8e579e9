// The command's input: a fleet, and the policies to compare on it.
import json { Json }
import ./dice { Dice }
import ./policy { Policy }
import ./pool { Budget, PageBytes }
import ./ranges { Time }
import ./workload { Count, Workload }

pub data Plan {
  seed: Int = 1,
  page_bytes: PageBytes = 4096,
  hog_after: Time = Time { micros: 1m.micros() },
  workloads: Workloads,
  policies: Policies,
}

pub type Workloads = List<Workload>
  where it.size > 0, "must have a workload",
    has_no_repeats(it.map(workload => workload.name)), "must have different names",
    is_countable(it), "make too many allocations to count"

pub type Policies = List<Policy>
  where it.size > 0, "must have a policy",
    has_no_repeats(it.map(policy => policy.name)), "must have different names"

pub Plan is Json

// An unknown field is an error, so that a misspelled setting doesn't silently get its default.
pub fn read(text: [u8]) -> Plan { json.decode_strict<Plan>(text) }

pub data TooLarge {}

pub fn Plan.devices(self) -> Int { @workloads.sum(workload => Int(workload.devices)) }

pub fn Plan.policy_numbers(self) -> List<Size> {
  List.filled_by(@policies.size, number => Size(number))
}

// Returns the dice that a workload's devices are drawn from, in either engine.
pub fn Plan.dice(self, workload: Size) -> Dice { Dice.new(@seed).at(workload) }

// Gives each workload this many devices.
pub fn Plan.set_devices(edit self, devices: Count) {
  resized = @workloads.map(workload => Workload { ..workload, devices })
  @workloads = Workloads.of(resized) else fail TooLarge {}
}

// Replaces each policy with a version for each budget, named as in "eager@16". One policy's
// versions stay together. With no budgets, it changes nothing.
pub fn Plan.sweep(edit self, budgets: Set<Budget>) {
  if budgets.is_empty() { return }

  var swept = List<Policy>()
  for policy in @policies {
    for slots in budgets {
      swept.push(Policy { ..policy, name: "{policy.name}@{slots}", slots })
    }
  }

  @policies = swept
}

pub fn Plan.can_count(self, fleets: Int) -> Bool { is_countable(@workloads, fleets) }

fn has_no_repeats(names: [Text]) -> Bool { Set.of(names).size == names.size }

// Whether each total in a report is sure to fit in an Int, with room for this sum's rounding.
fn is_countable(workloads: [Workload], fleets: Int = 1) -> Bool {
  var total = 0.0
  for workload in workloads {
    for site in workload.sites {
      allocations = F64(workload.devices) * F64(site.copies) * F64(site.allocations.high)
      total += allocations * F64(max(site.bugs.size, 1))
    }
  }

  total * F64(fleets) < F64(1 << 62)
}
