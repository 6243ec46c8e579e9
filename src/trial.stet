// Runs a squad's samples through the slot allocator, for policies that differ at most in their
// edge. That decides where a block goes in its slot, and not which slot it gets.
//
// Throughout, `bug` is a bug's number among all of the workload's, and `choice` is an edge's place
// in the trial's `edges`.
import ./chains { Refusals }
import ./gaps { Gaps }
import ./outcomes { Ledger, Miss, Outcomes }
import ./policy { EdgeChoice, Policy }
import ./pool { Block, Edge, Grants, Micros, Pools }
import ./rows {
  Lane, Mask, Row, Small, every_lane, for_each_lane, has_lane, lanes, lanes_where, only_lane,
}
import ./schedule { Samples, Schedule }
import ./squad { Squad }
import ./tally { Hogs }
import ./totals { Totals }
import ./workload { Occurrence, Stream }

pub type Trial {
  pub readonly squad: read Squad,
  pub readonly policy: read Policy,
  pub readonly edges: [EdgeChoice],
  hog_after: Micros,
  has_boost: Bool,
  has_reserve_alone: Bool,  // with no boost
  alternates: Bool,
  pub readonly pools: Pools,
  unseen: List<u8>,  // for each caller, the lanes in which it has had no block guarded
  odd: List<[u8; lanes]>,  // if an edge alternates, 1 if the caller has had an odd number guarded
  totals: Totals,  // without the hogs, the bugs, or the schedule's refusals
  hogs: List<(Size, Hogs)> = [],  // each site that has had any, with its hogs
  hog_places: List<u32>,  // for each site, its place in `hogs` counting from 1, or else 0
  bugs: List<BugTrial>,  // for each bug in each lane, at `place_of`
  late_uses: List<Heap<LateUse>>,  // for each lane
  pub readonly next_late_use: Row,  // or the end of the run
}
  // The pools' own claims then hold a trial to its policy and its plan, and not just to some
  // limits.
  claim @policy.asks_for(@pools.limits(), @squad.model.page_bytes)
  claim @pools.reserve == min(@policy.unseen_reserve, @policy.slots)
  claim @totals.limits == @pools.limits() and @totals.most_slots_used <= @policy.slots
  claim @late_uses.size == lanes and every own in @bugs { own.ledgers.size == @edges.size }

// One bug on one device. Each edge has its own verdicts.
type BugTrial { ledgers: List<Ledger> }

// A trial's bugs are in one flat list, since a list of rows is slower when most samples have a bug.
inline fn place_of(bug: Size, lane: Lane) -> Int {
  claim result / lanes == bug and result % lanes == lane

  bug * lanes + lane
}

// A use after free that's still to come. It touches its block's own slot, whatever the edge.
data LateUse { time: Small, block: Block, bug: Size }

fn LateUse.is_before(self, other: LateUse) -> Bool { @time < other.time }

// The policy's own edge is ignored.
pub fn Trial.new(
  squad: read Squad,
  policy: read Policy,
  edges: [EdgeChoice],
  hog_after: Micros,
) -> Trial {
  model = squad.model
  alternates = edges.has(:alternate) and model.bugs > 0
  pools = Pools.new(model.page_bytes, policy.slots, policy.quarantine.micros, policy.unseen_reserve)
  no_verdicts = BugTrial { ledgers: List.filled(edges.size, Ledger.new()) }
  Trial {
    squad,
    policy,
    edges,
    hog_after,
    has_boost: policy.has_boost(),
    has_reserve_alone: policy.unseen_reserve > 0 and not policy.has_boost(),
    alternates,
    totals: Totals { limits: pools.limits() },
    pools,
    hog_places: List.filled(model.sites.size, 0),
    unseen: List.filled(squad.callers.size, u8(every_lane)),
    odd: List.filled(if alternates { squad.callers.size } else { 0 }, [0; lanes]),
    bugs: List.filled(model.bugs * lanes, no_verdicts),
    late_uses: List.filled_by(lanes, _ => Heap()),
    next_late_use: [model.end; lanes],
  }
}

// Offers the pools each sample in the schedule's window. A step has up to one for each lane.
//
// This is the hot loop. It keeps sets of lanes as masks, where `a & ~b` is the lanes of a that
// aren't in b, so that a step needs no branch for each lane. Its helpers are inline, so that they
// get its vector instructions and cost no call.
pub simd fn Trial.play(edit self, edit schedule: Schedule) {
  // A bug's block is in the slot that the allocator has just given it, or else was refused one.
  claim before Trial.play_bugs(_, lane, _, fate) {
    last Pools.allocate returned grants and match fate {
      :guarded(slot) => has_lane(grants.granted, lane) and slot == grants.slots[lane]
      :refused(_) => not has_lane(grants.granted, lane)
    }
  }

  // Ending a boost can add steps to the window, so their count is read each time.
  var step = 0
  while step < schedule.step_count {
    samples = schedule.samples(step)
    @make_due_uses(samples)

    // A boosted sample is void if its caller has been seen since it was found.
    unseen = @unseen_lanes(schedule, step, samples.boosted)
    void = samples.boosted & ~unseen
    sampled = samples.present & ~void
    offered = sampled & ~samples.too_large

    // Only an unseen caller may dip into the reserve.
    grants = @pools.allocate(samples.time, samples.freed, wanted: offered, sparing: ~unseen)
    @totals.sampled += sampled.count_ones()
    @totals.guarded += grants.granted.count_ones()
    @totals.no_slot += (offered & ~grants.granted).count_ones()

    @add_hogs(schedule, step, samples, grants.granted)
    @play_suspects(schedule, step, samples, sampled, grants)

    // This comes after the bugs, which need the edge that each block has just been given.
    if @alternates { @switch_edges(schedule, step, grants.granted) }
    @mark_seen(edit schedule, step, grants.granted & unseen)
    step += 1
  }
}

// In each lane that has a sample, makes the uses after free that come before it.
inline fn Trial.make_due_uses(edit self, samples: Samples) {
  due = samples.present & lanes_where(lane => @next_late_use[lane] <= samples.time[lane])
  for_each_lane(due, lane => @use_after_free(lane, samples.time[lane]))
}

// Returns the lanes whose callers are unseen. With no boost or reserve, that makes no difference,
// and it returns no lanes.
inline fn Trial.unseen_lanes(self, schedule: Schedule, step: Size, boosted: Mask) -> Mask {
  // Looking takes a load for each lane, so it's skipped where it can be. Under a boost, only a
  // boosted sample's caller can be unseen.
  var unseen: Mask = 0
  if boosted != 0 or @has_reserve_alone {
    for lane in 0..lanes {
      unseen |= u64(@unseen[schedule.caller(step, lane)]) & only_lane(lane)
    }
  }

  unseen
}

inline fn Trial.add_hogs(
  edit self,
  schedule: Schedule,
  step: Size,
  samples: Samples,
  guarded: Mask,
) {
  hogs = guarded & lanes_where(lane => samples.lifetime[lane] >= @hog_after)
  for_each_lane(hogs, lane => {
    @add_hog(schedule.caller(step, lane), samples.time[lane], samples.freed[lane])
  })
}

// In a short run, every guarded block may be a hog, so a Map would be too slow here.
fn Trial.add_hog(edit self, caller: Size, time: Small, freed: Small) {
  hog = Hogs { blocks: 1, live_at_end: Int(freed == @squad.model.end), slot_micros: freed - time }
  site = @squad.callers[caller].site
  if @hog_places[site] == 0 {
    @hogs.push((site, Hogs {}))
    @hog_places[site] = u32(@hogs.size)
  }

  @hogs[@hog_places[site] - 1].1.add(hog)
}

// Usually few samples have a bug, so those that might are played one lane at a time.
inline fn Trial.play_suspects(
  edit self,
  schedule: Schedule,
  step: Size,
  samples: Samples,
  sampled: Mask,
  grants: Grants,
) {
  Samples { suspects, too_large, time, freed, .. } = samples
  for_each_lane(sampled & suspects, lane => {
    refusal: Miss = if has_lane(too_large, lane) { :too_large } else { :no_slot }
    fate: Fate = if has_lane(grants.granted, lane) {
      :guarded(grants.slots[lane])
    } else {
      :refused(refusal)
    }

    (caller, index) = (schedule.caller(step, lane), schedule.index(step, lane))
    @play_bugs(lane, Allocation { caller, index, time: time[lane], freed: freed[lane] }, fate)
  })
}

// Flips `odd` for each caller whose block was guarded. Any lane may have one, so this writes to
// them all, which needs no branch.
inline fn Trial.switch_edges(edit self, schedule: Schedule, step: Size, guarded: Mask) {
  for lane in 0..lanes {
    @odd[schedule.caller(step, lane)][lane] ^= u8(has_lane(guarded, lane))
  }
}

// The callers in these lanes have just had their first block guarded, which ends any boost.
inline fn Trial.mark_seen(edit self, edit schedule: Schedule, step: Size, newly_seen: Mask) {
  for_each_lane(newly_seen, lane => {
    @unseen[schedule.caller(step, lane)] &= ~u8(only_lane(lane))
    if @has_boost { schedule.end_boost(step, lane) }
  })
}

// A block that outlives the run is `freed` at its end.
data Allocation { caller: Size, index: Small, time: Small, freed: Small }

type Fate = guarded(slot: Small) | refused(Miss)

// Plays out the bugs of a sample that has just been given a slot, or refused one.
fn Trial.play_bugs(edit self, lane: Lane, allocation: Allocation, fate: Fate) {
  // An overflow or an underflow is made as its block is allocated, in the slot that the block got.
  claim before judge(_, pools, own_lane, block, offset, time, _) {
    identical(pools, old @pools)
      and own_lane == lane
      and time == allocation.time
      and fate == :guarded(block.slot)
      and last Trial.block(index: allocation.index) returned block
      and last Stream.occurrence(index: allocation.index) returned some(:stray(offset))
  }

  // A use after free is put off until its delay after the free.
  claim before Trial.put_off(_, own_lane, late) {
    own_lane == lane
      and fate == :guarded(late.block.slot)
      and (last Trial.block(index: allocation.index) returned placed and placed == late.block)
      and (last Stream.occurrence(index: allocation.index) returned some(:late(delay))
        and late.time == allocation.freed + delay)
  }

  // An occurrence is only missed without an access if it has no slot, or the run ends first.
  claim before BugTrial.miss(_, reason) {
    fate == :refused(reason)
      or (reason is :run_ended
        and last Stream.occurrence(index: allocation.index) returned some(:late(delay))
        and allocation.freed + delay >= (old @squad).model.end)
  }

  Allocation { caller, index, time, freed } = allocation
  site = @squad.model.sites[@squad.callers[caller].site]
  stream = @squad.stream(caller, lane)
  if time != stream.time(index) or freed != min(time + stream.lifetime(index), @squad.model.end) {
    panic("a sample has the times that its workload gives it")
  }

  for number in 0..stream.site.bugs.size {
    occurrence = stream.occurrence(number, index) else continue
    @play_bug(lane, site.first_bug + number, stream, allocation, fate, occurrence)
  }
}

fn Trial.play_bug(
  edit self,
  lane: Lane,
  bug: Size,
  stream: Stream,
  allocation: Allocation,
  fate: Fate,
  occurrence: Occurrence,
) {
  require place_of(bug, lane) < @bugs.size

  // At each edge, the occurrence gets one verdict or is put off once. No other bug is affected.
  claim @has_counted(old self, lane, bug, @edges.size)

  Allocation { index, time, freed, .. } = allocation
  if fate is :refused(reason) { @bugs[place_of(bug, lane)].miss(reason) }
  :guarded(slot) = fate else return

  match occurrence {
    :stray(offset) => for choice in 0..@edges.size {
      invariant @has_counted(old self, lane, bug, choice)

      block = @block(stream, index, slot, @edge(choice, lane, allocation))
      judge(
        edit @bugs[place_of(bug, lane)].ledgers[choice],
        @pools,
        lane,
        block,
        offset,
        time,
        :short_of_guard,
      )
    }
    :late(delay) if freed + delay >= @squad.model.end => @bugs[place_of(bug, lane)].miss(:run_ended)
    :late(delay) => @put_off(lane, LateUse {
      time: freed + delay,
      block: @block(stream, index, slot, :left),
      bug,
    })
  }
}

// Each of a lane's bugs has as many verdicts, given or to come, as it had before. But this one has
// one more at each of its first few edges.
spec fn Trial.has_counted(self, before: Trial, lane: Lane, bug: Size, edges: Int) -> Bool {
  @bugs.size == before.bugs.size and @late_uses.size == lanes and every place, own in @bugs {
    own.ledgers.size == before.bugs[place].ledgers.size and every choice, ledger in own.ledgers {
      ledger.verdicts() + @to_come(lane, place)
        == before.bugs[place].ledgers[choice].verdicts()
          + before.to_come(lane, place)
          + Int(place == place_of(bug, lane) and choice < edges)
    }
  }
}

spec fn Trial.to_come(self, lane: Lane, place: Int) -> Int {
  @late_uses[lane].items().count(late => place_of(late.bug, lane) == place)
}

fn Trial.edge(self, choice: Size, lane: Lane, allocation: Allocation) -> Edge {
  earlier = if @alternates { Int(@odd[allocation.caller][lane]) } else { 0 }
  @edges[choice].pick(earlier, @squad.edge_dice(allocation.caller, lane).at(allocation.index))
}

fn Trial.block(self, stream: Stream, index: Small, slot: Small, edge: Edge) -> Block {
  claim result.slot == slot
  claim result.is_placed(@squad.model.page_bytes, stream.size(index), stream.site.alignment, edge)

  Block.new(@pools.page_bytes, slot, stream.size(index), stream.site.alignment, edge)
}

fn Trial.put_off(edit self, lane: Lane, late: LateUse) {
  claim is_permutation(@late_uses[lane].items(), (old @late_uses)[lane].items() + [late])

  @late_uses[lane].push(late, LateUse.is_before)
  @next_late_use[lane] = min(@next_late_use[lane], late.time)
}

fn BugTrial.miss(edit self, reason: Miss) {
  claim every choice, ledger in @ledgers { ledger.has_gained((old @ledgers)[choice], 1, false) }

  for edit ledger in @ledgers { ledger.record_misses(reason, 1) }
}

// Makes each of a device's uses after free that's due by this time.
fn Trial.use_after_free(edit self, lane: Lane, now: Small) {
  // Each access is one that was put off, and is made at its own time.
  claim before judge(_, pools, own_lane, block, offset, time, _) {
    identical(pools, old @pools)
      and own_lane == lane
      and offset == 0
      and time <= now
      and any late in (old @late_uses)[lane].items() { late.block == block and late.time == time }
  }

  // Each one that's taken off the heap gets one verdict at each edge.
  claim @has_counted(old self, lane, 0, 0)

  while @late_uses[lane].peek() is some(first) and first.time <= now {
    LateUse { time, block, bug } = copy first
    @late_uses[lane].pop(LateUse.is_before)
    @bugs[place_of(bug, lane)].use_after_free(@pools, lane, block, time)
  }

  @next_late_use[lane] = @late_uses[lane].peek()?.time else @squad.model.end
}

fn BugTrial.use_after_free(edit self, pools: Pools, lane: Lane, block: Block, time: Small) {
  claim @ledgers.size == old @ledgers.size and every choice, ledger in @ledgers {
    ledger.has_gained((old @ledgers)[choice], 1, pools.traps(lane, block.address, time))
  }

  for edit ledger in @ledgers {
    judge(edit ledger, pools, lane, block, 0, time, :slot_reused)
  }
}

// Makes a bug's access, and gives its verdict.
fn judge(
  edit ledger: Ledger,
  pools: Pools,
  lane: Lane,
  block: Block,
  offset: Int,
  time: Small,
  in_own_slot: Miss,
) {
  claim ledger.has_gained(old ledger, 1, pools.traps(lane, block.address + offset, time))

  ledger.record_touch(
    pools.touch(lane, block.address + offset, time),
    block.slot,
    in_own_slot,
    time,
  )
}

// Whether any device has had a catch so far, at this one of the edges.
pub fn Trial.has_catch(self, choice: Size) -> Bool {
  @bugs.any(own => own.ledgers[choice].caught() > 0)
}

// Returns the squad's totals for each edge.
pub fn Trial.finish(edit self, refusals: Refusals, gaps: Gaps) -> List<Totals> {
  claim result.size == @edges.size
  claim every totals in result { totals.keep_to(@policy, @squad.model.page_bytes) }

  for lane in 0..@squad.devices {
    @use_after_free(lane, @squad.model.end)
    @totals.most_slots_used = max(@totals.most_slots_used, @pools.slots_used(lane))
  }

  @totals.hogs = Map.of_pairs(@hogs)
  @totals.sampled += refusals.sampled
  @totals.no_slot += refusals.sampled - refusals.too_large
  List.filled_by(@edges.size, choice => Totals {
    ..@totals,
    bugs: List.filled_by(@squad.model.bugs, bug => @outcomes(bug, choice, refusals, gaps)),
  })
}

fn Trial.outcomes(self, bug: Size, choice: Size, refusals: Refusals, gaps: Gaps) -> Outcomes {
  spec devices = range_list(0, @squad.devices)
  claim result.planted == devices.sum(lane => @squad.planted_on(bug, lane))
  claim result.caught() == devices.sum(lane => @catches(bug, choice, lane))

  var outcomes = Outcomes.new()
  for lane in 0..@squad.devices {
    invariant outcomes.planted == range_list(0, lane).sum(done => @squad.planted_on(bug, done))
    invariant outcomes.caught() == range_list(0, lane).sum(done => @catches(bug, choice, done))

    refused = refusals.bugs[bug][lane]
    var ledger = copy @bugs[place_of(bug, lane)].ledgers[choice]
    ledger.record_misses(:too_large, refused.too_large)
    ledger.record_misses(:no_slot, refused.no_slot)
    ledger.record_misses(:not_sampled, gaps.occurrences[bug][lane])
    outcomes.add(ledger.close(@squad.planted[bug][lane]))
  }

  outcomes
}

spec fn Trial.catches(self, bug: Size, choice: Size, lane: Int) -> Int {
  @bugs.get(bug * lanes + lane)?.ledgers.get(choice)?.catches() else 0
}
