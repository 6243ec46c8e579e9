// The command's input: a fleet, and the policies to compare on it.
import json { Json }
import ./policy { Policy }
import ./pool { PageBytes }
import ./ranges { Time }
import ./workload { Workload }

pub data Plan {
  seed: Int = 1,
  page_bytes: PageBytes = 4096,
  hog_after: Time = Time { micros: 1m.micros() },
  workloads: Workloads,
  policies: Policies,
}

pub type Workloads = List<Workload>
  where it.size > 0, "must have a workload",
    has_no_repeats(it.map(workload => workload.name)), "must have different names",
    is_countable(it), "make too many allocations to count"

pub type Policies = List<Policy>
  where it.size > 0, "must have a policy",
    has_no_repeats(it.map(policy => policy.name)), "must have different names"

pub Plan is Json

// An unknown field is an error, so that a misspelled setting doesn't silently get its default.
pub fn read(text: [u8]) -> Plan { json.decode_strict<Plan>(text) }

fn has_no_repeats(names: [Text]) -> Bool { Set.of(names).size == names.size }

// Whether each total in a report is sure to fit in an Int, with room for this sum's rounding.
fn is_countable(workloads: [Workload]) -> Bool {
  var total = 0.0
  for workload in workloads {
    for site in workload.sites {
      allocations = F64(workload.devices) * F64(site.copies) * F64(site.allocations.high)
      total += allocations * F64(max(site.bugs.size, 1))
    }
  }

  total < F64(1 << 62)
}
