// What one policy did with one workload, on any number of devices. It holds only what a report
// needs, so a site that has no bugs and no hogs takes no memory.
import ./outcomes { Outcomes, Total }
import ./policy { Policy }
import ./pool { Limits }
import ./tally { Hogs, Tally }
import ./workload { Workload }

// The samples that were neither guarded nor refused a slot were larger than a page.
pub data Totals {
  limits: Limits,             // of each device's pool
  most_slots_used: Size = 0,  // on any one device
  sampled: Total = 0,
  guarded: Total = 0,
  no_slot: Total = 0,
  hogs: Map<Size, Hogs> = Map(),  // by site, for those that had any
  bugs: List<Outcomes> = [],      // in the workload's order
}

// Each device had the pool that the policy asks for, and used no more slots than its budget.
pub spec fn Totals.keep_to(self, policy: Policy, page_bytes: Int) -> Bool {
  policy.asks_for(@limits, page_bytes) and @most_slots_used <= policy.slots
}

// Returns the totals of no devices.
pub fn Totals.new(workload: Workload, limits: Limits) -> Totals {
  Totals { limits, bugs: List.filled(workload.sites.sum(site => site.bugs.size), Outcomes.new()) }
}

// Returns the totals of one device.
pub fn Totals.of(tally: Tally) -> Totals {
  claim result.limits == tally.limits and result.most_slots_used == tally.most_slots_used

  var totals = Totals { limits: tally.limits, most_slots_used: tally.most_slots_used }
  for site, counts in tally.sites {
    totals.sampled += counts.sampled
    totals.guarded += counts.guarded
    totals.no_slot += counts.no_slot
    if counts.hogs.blocks > 0 { totals.hogs[site] = counts.hogs }
    totals.bugs.extend(counts.bugs)
  }

  totals
}

// Adds other devices that ran the same workload.
pub fn Totals.add(edit self, other: Totals) {
  require other.bugs.size == @bugs.size, other.limits == @limits
  claim @limits == old @limits
  claim @most_slots_used == max(old @most_slots_used, other.most_slots_used)

  @most_slots_used = max(@most_slots_used, other.most_slots_used)
  @sampled += other.sampled
  @guarded += other.guarded
  @no_slot += other.no_slot
  for site, hogs in other.hogs { @hogs.get_or_insert(site, Hogs {}).add(hogs) }
  for index, edit bug in @bugs { bug.add(other.bugs[index]) }
}
