// What one policy did with one workload, on one device or on many.
import ./outcomes { Outcomes, Total }

pub data Tally {
  most_slots_used: Size,   // on any one device
  sites: List<SiteTally>,  // in the workload's order
}

// The samples that were neither guarded nor refused a slot were larger than a page.
pub data SiteTally {
  sampled: Total = 0,
  guarded: Total = 0,
  no_slot: Total = 0,
  bugs: List<Outcomes> = [],
}
