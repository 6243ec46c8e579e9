// What one policy did with one workload, on one device.
import ./outcomes { Outcomes, Total }
import ./pool { Limits }

pub data Tally {
  limits: Limits,  // of the pool that it used
  most_slots_used: Size,
  sites: List<SiteTally>,  // in the workload's order
}

pub spec fn Tally.catches(self) -> Int {
  @sites.sum(site => site.bugs.sum(bug => bug.at_guard + bug.in_freed_slot))
}

pub fn Tally.has_catch(self) -> Bool { @sites.any(site => site.bugs.any(bug => bug.caught() > 0)) }

// The samples that were neither guarded nor refused a slot were larger than a page.
pub data SiteTally {
  sampled: Total = 0,
  guarded: Total = 0,
  no_slot: Total = 0,
  hogs: Hogs = Hogs {},
  bugs: List<Outcomes> = [],
}

// The guarded blocks whose lifetime is the plan's `hog_after` or more, even if the run ended first.
pub data Hogs {
  blocks: Total = 0,
  live_at_end: Total = 0,
  slot_micros: i128 = 0,  // from each one's allocation to its free, a crash or the end of the run
}

pub fn Hogs.add(edit self, other: Hogs) {
  @blocks += other.blocks
  @live_at_end += other.live_at_end
  @slot_micros += other.slot_micros
}
