// What one policy did with one workload, on one device or on many.
import ./outcomes { Outcomes, Total }
import ./workload { Workload }

pub data Tally {
  most_slots_used: Size,   // on any one device
  sites: List<SiteTally>,  // in the workload's order
}

// The samples that were neither guarded nor refused a slot were larger than a page.
pub data SiteTally {
  sampled: Total = 0,
  guarded: Total = 0,
  no_slot: Total = 0,
  hogs: Hogs = Hogs {},
  bugs: List<Outcomes> = [],
}

// The blocks that were live in a slot for at least the plan's `hog_after`, before the run ended.
pub data Hogs {
  blocks: Total = 0,
  live_at_end: Total = 0,
  slot_micros: i128 = 0,  // all of their time in slots, which leaves out the quarantine
}

// Returns the tally of no devices.
pub fn Tally.new(workload: Workload) -> Tally {
  sites =
    workload.sites.map(site => SiteTally { bugs: List.filled(site.bugs.size, Outcomes.new()) })
  Tally { most_slots_used: 0, sites }
}

// Adds other devices that ran the same workload.
pub fn Tally.add(edit self, other: Tally) {
  require other.sites.size == @sites.size
  claim @most_slots_used == max(old @most_slots_used, other.most_slots_used)

  @most_slots_used = max(@most_slots_used, other.most_slots_used)
  for index, edit site in @sites { site.add(other.sites[index]) }
}

fn SiteTally.add(edit self, other: SiteTally) {
  require other.bugs.size == @bugs.size

  @sampled += other.sampled
  @guarded += other.guarded
  @no_slot += other.no_slot
  @hogs.blocks += other.hogs.blocks
  @hogs.live_at_end += other.hogs.live_at_end
  @hogs.slot_micros += other.hogs.slot_micros
  for index, edit bug in @bugs { bug.add(other.bugs[index]) }
}
