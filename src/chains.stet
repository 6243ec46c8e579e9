// Finds a squad's samples in a window of time, in no particular order.
//
// A caller's candidates are a chain, in which each is drawn from the one before. Every chain takes
// one step, again and again, until all have left the window. A sample that can't get a slot,
// whatever happens in the window, is only counted.
import ./candidates { Examined, examine, have_no_bugs }
import ./gaps { Gaps }
import ./leap { Chain, shortest_leap }
import ./outcomes { Total }
import ./rows { Lane, Mask, Row, Small, every_lane, for_each_lane, has_lane, lanes, lanes_where }
import ./samplers { Samplers }
import ./squad { Squad }
import ./window { Overcrowded, Window, no_key, note }
import ./workload { Stream }

// The samples that were refused without going into a window.
pub data Refusals { sampled: Total = 0, too_large: Total = 0, bugs: List<[Refused; lanes]> }
pub data Refused { too_large: Total = 0, no_slot: Total = 0 }

// The samples that one caller's chains found in one step. A lane that has none has `no_key`.
pub data Finds { keys: [u64; lanes], notes: [u64; lanes], indexes: Row }

const no_finds = Finds { keys: [no_key; lanes], notes: [0; lanes], indexes: [0; lanes] }

pub type Chains {
  squad: read Squad,
  samplers: [Samplers],     // for each site
  cursors: List<Cursor>,    // for each caller
  boosted: List<Mask>,      // for each caller
  walking: List<Size>,      // starts with the callers that have candidates in the window
  unsure: List<Unsure>,     // starts with those that the last loop left to the exact code
  dense: List<Size>,        // the callers that may be worth a leap
  finds: List<Finds> = [],  // starts with the window's `found`
  found: Size = 0,
  pub readonly refusals: Refusals,
  pub readonly gaps: Gaps,
} where boosted.size == cursors.size, walking.size == cursors.size, unsure.size == cursors.size

// A caller's next candidates. If a lane has none, its time is the end of the run.
data Cursor { index: Row, time: Row }

data Unsure { caller: Size, mask: Mask }

pub simd fn Chains.new(squad: read Squad, samplers: [Samplers], usual_finds: Size) -> Chains {
  callers = squad.callers.size
  has_boost = samplers.any(own => own.unseen.boost > 1)
  var chains = Chains {
    squad,
    samplers,
    cursors: List.filled(callers, Cursor { index: [0; lanes], time: [0; lanes] }),
    boosted: List.filled(callers, if has_boost { every_lane } else { 0 }),
    walking: List.filled_by(callers, caller => caller),
    unsure: List.filled(callers, Unsure { caller: 0, mask: 0 }),
    dense: [],
    refusals: Refusals { bugs: List.filled(squad.model.bugs, [Refused {}; lanes]) },
    gaps: Gaps.new(squad),
  }

  chains.finds.reserve(usual_finds)
  for caller, own in squad.callers {
    (index, doubts) = samplers[own.site].candidates(
      own.sampling_dice,
      [0; lanes],
      own.streams.count,
      chains.boosted[caller],
    )
    chains.cursors[caller].index = index
    for_each_lane(doubts, lane => chains.draw_exactly(caller, lane, 0))
    if (own.streams.count.max() else 0) >= shortest_leap(samplers[own.site].unseen) {
      chains.dense.push(caller)
    }
  }

  _ = chains.update_times(callers, 0)
  chains
}

pub fn Chains.finds(self) -> [Finds] { @finds[..@found] }

// Replaces the finds with this window's.
pub simd fn Chains.walk(edit self, window: Window) {
  @gaps.end_window()
  for place in 0..@dense.size {
    caller = @dense[place]
    (time, boosted) = (@cursors[caller].time, @boosted[caller])
    stalled = lanes_where(
      lane => time[lane] < min(window.opening(lane, has_lane(boosted, lane)), window.end)
    )
    for_each_lane(stalled, lane => @leap(caller, lane, window))
  }

  var count = 0
  for caller, cursor in @cursors {
    @walking[count] = caller
    count += Int(lanes_where(lane => cursor.time[lane] < window.end) != 0)
  }

  @found = 0
  while count > 0 {
    @step(count, window)

    // Behind a branch, the next step needn't wait to learn which callers it has.
    if not @update_times(count, window.end) { count = @drop_finished(count, window.end) }
  }
}

// Closes each chain's last gap, which reaches only as far as the chain was walked.
pub fn Chains.finish(edit self) {
  @gaps.end_window()
  for caller in @squad.buggy {
    for lane in 0..@squad.devices { @gaps.close(caller, lane, @cursors[caller].index[lane]) }
  }
}

// Records the candidates of the first `count` walking callers, and draws their next ones. The loop
// makes no calls, so that its constants stay in registers.
inline fn Chains.step(edit self, count: Size, window: Window) {
  @make_room(count, window)
  (callers, sites) = (@squad.callers, @squad.model.sites)
  var found = @found, unsure = 0, refused_count = 0, too_large_count = 0
  for place in 0..count {
    caller = @walking[place]
    (own, boosted) = (callers[caller], @boosted[caller])
    (site, samplers) = (sites[own.site], @samplers[own.site])
    Cursor { index, time } = @cursors[caller]

    due = lanes_where(lane => time[lane] < window.end)
    Examined { next, kept, too_large, doubts: chain_doubts } =
      examine(own, site, samplers, index, boosted, due)
    (lifetimes, lifetime_doubts) = own.streams.lifetimes(site.shape, index)
    doubts = chain_doubts | lifetime_doubts

    // Behind a branch, the rest needn't wait for the doubts.
    var moving = due
    if due & doubts != 0 {
      moving &= ~doubts
      @unsure[unsure] = Unsure { caller, mask: due & doubts }
      unsure += 1
    }

    have_no_bugs(own, site, index, moving)
    too_early = lanes_where(lane => time[lane] < window.opening(lane, has_lane(boosted, lane)))
    refused = moving & kept & (too_early | (too_large & ~boosted))
    listed = moving & kept & ~refused
    refused_count += refused.count_ones()
    too_large_count += (refused & too_large).count_ones()

    var keys = [no_key; lanes], notes = [u64(0); lanes], moved: Row = [0; lanes]
    for lane in 0..lanes {
      key = window.key(time[lane], caller, found)
      keys[lane] = if has_lane(listed, lane) { key } else { no_key }
      notes[lane] = note(lifetimes[lane], has_lane(boosted, lane), has_lane(too_large, lane), false)
      moved[lane] = if has_lane(moving, lane) { next[lane] } else { index[lane] }
    }

    @finds[found] = Finds { keys, notes, indexes: index }
    found += Int(listed != 0)
    @cursors[caller].index = moved
  }

  @found = found
  @refusals.sampled += refused_count
  @refusals.too_large += too_large_count
  for place in 0..unsure {
    Unsure { caller, mask } = copy @unsure[place]
    for_each_lane(mask, lane => @step_exactly(caller, lane, window))
  }
}

// Gives the first `count` walking callers the times of their candidates. Returns whether each of
// them has one before `end`.
inline fn Chains.update_times(edit self, count: Size, end: Small) -> Bool {
  (callers, sites) = (@squad.callers, @squad.model.sites)
  var unsure = 0, finished = 0
  for place in 0..count {
    caller = @walking[place]
    own = callers[caller]
    (time, doubts) = own.streams.times(sites[own.site].shape, @cursors[caller].index)
    @cursors[caller].time = time
    finished += Int(lanes_where(lane => time[lane] < end) == 0)
    if doubts != 0 {
      @unsure[unsure] = Unsure { caller, mask: doubts }
      unsure += 1
    }
  }

  for place in 0..unsure {
    Unsure { caller, mask } = copy @unsure[place]
    for_each_lane(mask, lane => @time_exactly(caller, lane))
  }

  finished == 0 and unsure == 0
}

inline fn Chains.drop_finished(edit self, count: Size, end: Small) -> Size {
  var kept = 0
  for place in 0..count {
    caller = @walking[place]
    @walking[kept] = caller
    kept += Int(lanes_where(lane => @cursors[caller].time[lane] < end) != 0)
  }

  kept
}

inline fn Chains.make_room(edit self, more: Size, window: Window) {
  if @found + more <= @finds.size { return }
  if @found + more > window.most_finds() { fail Overcrowded {} }
  @finds.grow_to(@found + more, no_finds)
}

// Ends a caller's boost, now that its allocation at `index` has been guarded. Its new chain's
// samples in the rest of the window are added to the finds.
pub inline fn Chains.end_boost(edit self, caller: Size, lane: Lane, index: Small, window: Window) {
  own = @squad.callers[caller]
  @boosted[caller] &= ~(u64(1) << lane)
  @gaps.end_boost(caller, lane, index)
  count = own.streams.count[lane]
  if @samplers[own.site].seen.surely_has_none(index + 1, count, own.sampling_dice.lane(lane)) {
    @cursors[caller].index[lane] = count
    @cursors[caller].time[lane] = @squad.model.end
  } else {
    @walk_exactly(caller, lane, index + 1, window)
  }
}

// Passes all of a lane's candidates that come before a slot could, if there are enough of them.
fn Chains.leap(edit self, caller: Size, lane: Lane, window: Window) {
  own = @squad.callers[caller]
  (site, samplers) = (@squad.model.sites[own.site], @samplers[own.site])
  is_boosted = has_lane(@boosted[caller], lane)
  shortest = shortest_leap(samplers.pick(is_boosted))
  stalled = own.streams.surely_before(site.shape, lane, window.opening(lane, is_boosted))
  loop {
    // A leap lists each candidate that may have a bug, so a long run takes several, to save memory.
    first = @cursors[caller].index[lane]
    limit = min(stalled, first + 64 * shortest)
    if limit - first < shortest { return }

    leap =
      Chain { site, samplers, is_boosted, callers: own.repeat(lane) }.leap(first, limit) else return
    @refusals.sampled += leap.sampled
    @refusals.too_large += leap.too_large
    for index in leap.unsure { @refuse_exactly(caller, lane, index) }
    @cursors[caller].index[lane] = leap.next
    @time_exactly(caller, lane)
  }
}

// The rest of this file works on one lane, with the exact code.

fn Chains.walk_exactly(edit self, caller: Size, lane: Lane, start: Small, window: Window) {
  @draw_exactly(caller, lane, start)
  loop {
    @time_exactly(caller, lane)
    if @cursors[caller].time[lane] >= window.end { return }
    @step_exactly(caller, lane, window)
  }
}

fn Chains.draw_exactly(edit self, caller: Size, lane: Lane, start: Small) {
  own = @squad.callers[caller]
  sampler = @samplers[own.site].pick(has_lane(@boosted[caller], lane))
  @cursors[caller].index[lane] =
    sampler.candidate(start, own.streams.count[lane], own.sampling_dice.lane(lane))
}

fn Chains.time_exactly(edit self, caller: Size, lane: Lane) {
  index = @cursors[caller].index[lane]
  exists = index < @squad.callers[caller].streams.count[lane]
  @cursors[caller].time[lane] = if exists {
    @squad.stream(caller, lane).time(index)
  } else {
    @squad.model.end
  }
}

fn Chains.step_exactly(edit self, caller: Size, lane: Lane, window: Window) {
  (own, stream) = (@squad.callers[caller], @squad.stream(caller, lane))
  (index, time) = (@cursors[caller].index[lane], @cursors[caller].time[lane])
  is_boosted = has_lane(@boosted[caller], lane)
  @draw_exactly(caller, lane, index + 1)
  sampler = @samplers[own.site].pick(is_boosted)
  if not sampler.keeps(stream, index, own.sampling_dice.lane(lane)) { return }

  // A boosted sample that's too large could yet be void, so it has to wait its turn.
  is_too_large = stream.size(index) > @squad.model.page_bytes
  if time < window.opening(lane, is_boosted) or (is_too_large and not is_boosted) {
    return @refuse(caller, lane, stream, index)
  }

  has_bugs = not stream.site.bugs.is_empty()
  if has_bugs and is_boosted { @gaps.hold_sample(caller, lane, index) }
  if has_bugs and not is_boosted { @gaps.add_sample(caller, lane, index) }

  @make_room(1, window)
  var finds = no_finds
  finds.keys[lane] = window.key(time, caller, @found)
  finds.notes[lane] = note(stream.lifetime(index), is_boosted, is_too_large, has_bugs)
  finds.indexes[lane] = index
  @finds[@found] = finds
  @found += 1
}

fn Chains.refuse_exactly(edit self, caller: Size, lane: Lane, index: Small) {
  (own, stream) = (@squad.callers[caller], @squad.stream(caller, lane))
  sampler = @samplers[own.site].pick(has_lane(@boosted[caller], lane))
  if sampler.keeps(stream, index, own.sampling_dice.lane(lane)) {
    @refuse(caller, lane, stream, index)
  }
}

fn Chains.refuse(edit self, caller: Size, lane: Lane, stream: Stream, index: Small) {
  is_too_large = stream.size(index) > @squad.model.page_bytes
  if not stream.site.bugs.is_empty() { @gaps.add_sample(caller, lane, index) }
  @refusals.sampled += 1
  @refusals.too_large += Int(is_too_large)
  first_bug = @squad.model.sites[@squad.callers[caller].site].first_bug
  for bug in 0..stream.site.bugs.size {
    if stream.occurrence(bug, index) is none { continue }
    edit refused = @refusals.bugs[first_bug + bug][lane]
    if is_too_large { refused.too_large += 1 } else { refused.no_slot += 1 }
  }
}
