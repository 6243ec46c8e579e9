// Runs a squad's samples through the slot allocator, for policies that differ at most in their
// edge. That decides where a block goes in its slot, and not which slot it gets.
import ./chains { Refusals }
import ./outcomes { Ledger, Miss, Outcomes, Total }
import ./policy { EdgeChoice, Policy }
import ./pool { Block, Micros, Pools }
import ./rows { Lane, Mask, Row, Small, every_lane, for_each_lane, has_lane, lanes, lanes_where }
import ./schedule { Samples, Schedule }
import ./squad { Squad }
import ./tally { Hogs }
import ./totals { Totals }

pub type Trial {
  pub readonly squad: read Squad,
  pub readonly policy: read Policy,
  pub readonly edges: [EdgeChoice],
  hog_after: Micros,
  has_reserve_alone: Bool,  // with no boost
  alternates: Bool,
  pub readonly pools: Pools,
  unseen: List<u8>,  // for each caller, the lanes in which it has had no block guarded
  odd: List<[u8; lanes]>,  // if an edge alternates, 1 if the caller has had an odd number guarded
  totals: Totals,  // without the bugs, or the schedule's refusals
  bugs: List<BugTrial>,  // for each of the workload's bugs, in each lane
  late_uses: List<Heap<LateUse>>,  // for each lane
  next_late_use: Row,
}
  // The pools' own claims then hold a trial to its policy and its plan, and not just to some
  // limits.
  claim @policy.asks_for(@pools.limits(), @squad.model.page_bytes)
  claim @pools.reserve == min(@policy.unseen_reserve, @policy.slots)
  claim @totals.limits == @pools.limits() and @totals.most_slots_used <= @policy.slots

// One bug on one device. `sampled` counts its occurrences, and each edge has its own verdicts.
type BugTrial { sampled: Total = 0, ledgers: List<Ledger> }

// A use after free that's still to come. It touches its block's own slot, whatever the edge.
data LateUse { time: Small, block: Block, bug: Size }

fn LateUse.is_before(self, other: LateUse) -> Bool { @time < other.time }

// The policy's own edge is ignored.
pub fn Trial.new(
  squad: read Squad,
  policy: read Policy,
  edges: [EdgeChoice],
  hog_after: Micros,
) -> Trial {
  model = squad.model
  alternates = edges.has(:alternate) and model.bugs > 0
  pools = Pools.new(model.page_bytes, policy.slots, policy.quarantine.micros, policy.unseen_reserve)
  Trial {
    squad,
    policy,
    edges,
    hog_after,
    has_reserve_alone: policy.unseen_reserve > 0 and policy.unseen_boost == 1,
    alternates,
    totals: Totals { limits: pools.limits() },
    pools,
    unseen: List.filled(squad.callers.size, u8(every_lane)),
    odd: List.filled(if alternates { squad.callers.size } else { 0 }, [0; lanes]),
    bugs: List.filled(model.bugs * lanes, BugTrial {
      ledgers: List.filled(edges.size, Ledger.new()),
    }),
    late_uses: List.filled_by(lanes, _ => Heap()),
    next_late_use: [model.end; lanes],
  }
}

// Offers the pools each sample in the schedule's window.
pub simd fn Trial.play(edit self, edit schedule: Schedule) {
  var step = 0
  while step < schedule.step_count {
    Samples { present, suspects, boosted, too_large, time, freed } = schedule.samples(step)
    for_each_lane(present & lanes_where(lane => @next_late_use[lane] <= time[lane]), lane => {
      @use_after_free(lane, time[lane])
    })

    // Under a boost, only a boosted sample's caller can be unseen.
    var unseen: Mask = 0
    if boosted != 0 or @has_reserve_alone {
      for lane in 0..lanes {
        unseen |= u64(@unseen[schedule.caller(step, lane)]) & (u64(1) << lane)
      }
    }

    sampled = present & (unseen | ~boosted)
    grants = @pools.allocate(time, freed, sampled & ~too_large, ~unseen)
    @totals.sampled += sampled.count_ones()
    @totals.guarded += grants.granted.count_ones()
    @totals.no_slot += (sampled & ~too_large & ~grants.granted).count_ones()

    hogs = grants.granted & lanes_where(lane => freed[lane] - time[lane] >= @hog_after)
    for_each_lane(hogs, lane => @add_hog(schedule.caller(step, lane), time[lane], freed[lane]))
    for_each_lane(sampled & suspects, lane => {
      refusal: Miss = if has_lane(too_large, lane) { :too_large } else { :no_slot }
      fate: Fate = if has_lane(grants.granted, lane) {
        :guarded(grants.slots[lane])
      } else {
        :refused(refusal)
      }

      (caller, index) = (schedule.caller(step, lane), schedule.index(step, lane))
      @play_bugs(lane, Allocation { caller, index, time: time[lane], freed: freed[lane] }, fate)
    })

    if @alternates {
      for lane in 0..lanes {
        @odd[schedule.caller(step, lane)][lane] ^= u8((grants.granted >> lane) & 1)
      }
    }

    for_each_lane(grants.granted & unseen, lane => {
      @unseen[schedule.caller(step, lane)] &= ~(u8(1) << lane)
      if not @has_reserve_alone { schedule.end_boost(step, lane) }
    })

    step += 1
  }
}

// A block that outlives the run is `freed` at its end.
data Allocation { caller: Size, index: Small, time: Small, freed: Small }

type Fate = guarded(slot: Small) | refused(Miss)

fn Trial.add_hog(edit self, caller: Size, time: Small, freed: Small) {
  hog = Hogs { blocks: 1, live_at_end: Int(freed == @squad.model.end), slot_micros: freed - time }
  @totals.hogs.get_or_insert(@squad.callers[caller].site, Hogs {}).add(hog)
}

// Plays out the bugs of a sample that has just been given a slot, or refused one.
fn Trial.play_bugs(edit self, lane: Lane, allocation: Allocation, fate: Fate) {
  Allocation { caller, index, time, freed } = allocation
  site = @squad.model.sites[@squad.callers[caller].site]
  stream = @squad.stream(caller, lane)
  for number in 0..stream.site.bugs.size {
    occurrence = stream.occurrence(number, index) else continue
    bug = (site.first_bug + number) * lanes + lane
    @bugs[bug].sampled += 1
    if fate is :refused(reason) { @bugs[bug].miss(reason) }
    :guarded(own_slot) = fate else continue

    (page_bytes, size, alignment) = (@pools.page_bytes, stream.size(index), stream.site.alignment)
    match occurrence {
      :stray(offset) => for choice, edit ledger in @bugs[bug].ledgers {
        earlier = if @alternates { Int(@odd[caller][lane]) } else { 0 }
        edge = @edges[choice].pick(earlier, @squad.edge_dice(caller, lane).at(index))
        block = Block.new(page_bytes, own_slot, size, alignment, edge)
        touch = @pools.touch(lane, block.address + offset, time)
        ledger.record_touch(touch, own_slot, :short_of_guard, time)
      }
      :late(delay) if freed + delay >= @squad.model.end => @bugs[bug].miss(:run_ended)
      :late(delay) => {
        block = Block.new(page_bytes, own_slot, size, alignment, :left)
        @late_uses[lane].push(LateUse { time: freed + delay, block, bug }, LateUse.is_before)
        @next_late_use[lane] = min(@next_late_use[lane], freed + delay)
      }
    }
  }
}

fn BugTrial.miss(edit self, reason: Miss) {
  for edit ledger in @ledgers { ledger.record_misses(reason, 1) }
}

// Makes each of a device's uses after free that's due by this time.
fn Trial.use_after_free(edit self, lane: Lane, now: Small) {
  while @late_uses[lane].peek() is some(first) and first.time <= now {
    LateUse { time, block, bug } = copy first
    @late_uses[lane].pop(LateUse.is_before)
    for edit ledger in @bugs[bug].ledgers {
      ledger.record_touch(@pools.touch(lane, block.address, time), block.slot, :slot_reused, time)
    }
  }

  @next_late_use[lane] = @late_uses[lane].peek()?.time else @squad.model.end
}

// Returns the squad's totals for each edge.
pub fn Trial.finish(edit self, refusals: Refusals) -> List<Totals> {
  claim result.size == @edges.size
  claim every totals in result { totals.keep_to(@policy, @squad.model.page_bytes) }

  for lane in 0..@squad.devices {
    @use_after_free(lane, @squad.model.end)
    @totals.most_slots_used = max(@totals.most_slots_used, @pools.slots_used(lane))
  }

  @totals.sampled += refusals.sampled
  @totals.no_slot += refusals.sampled - refusals.too_large
  List.filled_by(@edges.size, choice => Totals {
    ..@totals,
    bugs: List.filled_by(@squad.model.bugs, bug => @outcomes(bug, choice, refusals)),
  })
}

fn Trial.outcomes(self, bug: Size, choice: Size, refusals: Refusals) -> Outcomes {
  var outcomes = Outcomes.new()
  for lane in 0..@squad.devices {
    (own, refused) = (@bugs[bug * lanes + lane], refusals.bugs[bug][lane])
    planted = @squad.planted[bug][lane]
    var ledger = copy own.ledgers[choice]
    ledger.record_misses(:too_large, refused.too_large)
    ledger.record_misses(:no_slot, refused.no_slot)
    ledger.record_misses(:not_sampled, planted - own.sampled - refused.too_large - refused.no_slot)
    outcomes.add(ledger.close(planted))
  }

  outcomes
}
