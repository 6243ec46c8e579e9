// Lists a squad's samples in order of time, one window at a time.
//
// A caller's samples are a chain, in which each is drawn from the one before. All the chains are
// walked to the end of the window, and what they find is then sorted. A sample that can't get a
// slot, whatever happens in the window, is only counted.
//
// A boosted caller's chain is walked as if it stayed unseen. If one of its blocks is then guarded,
// its later samples in the window are void, and `see` adds those of its new chain.
import sorted/numbers
import ./forecast { Forecast, Openings }
import ./outcomes { Total }
import ./ranges { Amount }
import ./rows { Lane, Mask, Row, Small, every_lane, for_each_lane, has_lane, lanes, lanes_where }
import ./samplers { Samplers }
import ./squad { Squad }

// A window has too many samples to sort, or a run would need too many windows.
pub data Unsuited {}

// Returns how many samples a window should have. Each one costs a look at every caller.
pub fn usual_window(callers: Size) -> Size { max(256, callers / 4) }

// The samples that were refused without going into a window.
pub data Refusals { sampled: Total = 0, too_large: Total = 0, bugs: List<[Refused; lanes]> }
pub data Refused { too_large: Total = 0, no_slot: Total = 0 }

pub type Schedule {
  squad: read Squad,
  samplers: [Samplers],  // for each site
  window: Size,
  forecast: Forecast,
  layout: KeyLayout,
  cursors: List<Cursor>,  // for each caller
  starts: Row = [0; lanes],
  ends: Row = [0; lanes],
  openings: Openings = Openings { seen: [0; lanes], unseen: [0; lanes] },
  walking: List<Size> = [],  // the callers that have more candidates in the window
  finds: List<Finds> = [],
  columns: List<u64> = [],  // where each lane's keys are sorted
  steps: List<Step> = [],
  counts: [Size; lanes] = [0; lanes],  // of the steps in which each lane has a sample
  pub readonly refusals: Refusals,
}

// A caller's next candidates. If a lane has none, its time is the end of the run.
data Cursor { index: Row, time: Row, boosted: Mask }

// A sample's key has its time since the window's start, then its caller, and then the number of
// its Finds. So keys sort as the allocations happen.
data KeyLayout { caller_shift: Shift, time_shift: Shift }
type Shift = Int where 0 <= it < 63

const no_key = u64.max_value()

// What one caller's chains found at one go. A lane's note is the time of its block's free, above
// these flags.
data Finds { keys: [u64; lanes], notes: [u64; lanes], indexes: Row }

const suspect_flag = 1
const boosted_flag = 2
const too_large_flag = 4
const flag_bits = 3

// Each lane's nth sample in the window.
data Step { keys: [u64; lanes], notes: [u64; lanes] }

pub simd fn Schedule.new(squad: read Squad, samplers: [Samplers], window: Size) -> Schedule {
  // This leaves room for bursts, and for lanes that never find a sample at the same go.
  caller_shift = (64 * lanes * window).bit_width()
  time_shift = caller_shift + squad.callers.size.bit_width()
  if time_shift > 50 or squad.model.end >> (63 - time_shift) > 256 { fail Unsuited {} }

  var forecast = Forecast.new(squad.model.periods), cursors = List<Cursor>()
  cursors.reserve(squad.callers.size)
  for callers in squad.callers {
    (site, own) = (squad.model.sites[callers.site], samplers[callers.site])
    count = callers.streams.count
    for lane in 0..lanes {
      forecast.add(site.period, lane, 0.0, F64(count[lane]) * own.unseen.top_chance)
    }

    boosted = if own.unseen.boost > 1 { every_lane } else { 0 }
    index = own.candidates(callers.sampling_dice, [0; lanes], count, boosted, every_lane)
    time = callers.streams.times(site.shape, index, every_lane)
    cursors.push(Cursor { index, time, boosted })
  }

  Schedule {
    squad,
    samplers,
    window,
    forecast,
    layout: KeyLayout { caller_shift, time_shift },
    cursors,
    refusals: Refusals { bugs: List.filled(squad.model.bugs, [Refused {}; lanes]) },
  }
}

// Moves on to the next window, or returns false if the run is over.
pub fn Schedule.next_window(edit self, openings: Openings) -> Bool {
  end = @squad.model.end
  if @ends.all(time => time == end) { return false }

  var limits = copy @ends
  for edit limit in limits { limit = min(limit + (1 << (63 - @layout.time_shift)), end) }
  @starts = @ends
  @ends = @forecast.ends(@starts, limits, openings, F64(@window))
  @openings = openings
  @walk()
  @sort()
  true
}

// Takes every chain one step on, again and again. Each loop here is short, and its passes don't
// depend on each other, so that the processor can overlap them.
simd fn Schedule.walk(edit self) {
  @finds.clear()
  @walking.grow_to(@cursors.size, 0)
  var count = 0
  for caller, cursor in @cursors {
    @walking[count] = caller
    count += Int(@in_window(cursor.time) != 0)
  }

  while count > 0 {
    for place in 0..count { @record(@walking[place]) }
    if @finds.size > 1 << @layout.caller_shift { fail Unsuited {} }
    for place in 0..count { @draw_next(@walking[place]) }

    walked = replace(edit count, 0)
    for place in 0..walked {
      caller = @walking[place]
      @walking[count] = caller
      count += Int(@update_time(caller) != 0)
    }
  }
}

inline fn Schedule.in_window(self, times: Row) -> Mask {
  lanes_where(lane => times[lane] < @ends[lane])
}

// Refuses a caller's current candidates, or adds them to the window.
inline fn Schedule.record(edit self, caller: Size) {
  callers = @squad.callers[caller]
  shape = @squad.model.sites[callers.site].shape
  samplers = @samplers[callers.site]
  Cursor { index, time, boosted } = @cursors[caller]

  var sampled = @in_window(time), too_large: Mask = 0
  if samplers.go_by_size() or shape.site.size.high > @squad.model.page_bytes {
    sizes = callers.streams.sizes(shape, index, sampled)
    sampled &= samplers.keep(callers.sampling_dice, index, sizes, boosted)
    too_large = sampled & lanes_where(lane => sizes[lane] > @squad.model.page_bytes)
  }

  suspects = callers.streams.suspects(shape, index)
  too_early = lanes_where(lane => {
    time[lane] < if has_lane(boosted, lane) { @openings.unseen[lane] } else { @openings.seen[lane] }
  })

  // A boosted sample that's too large could yet be void, so it has to wait its turn.
  refused = sampled & (too_early | (too_large & ~boosted))
  @refusals.sampled += refused.count_ones()
  @refusals.too_large += (refused & too_large).count_ones()
  for_each_lane(refused & suspects, lane => {
    @refuse_bugs(caller, lane, index[lane], has_lane(too_large, lane))
  })

  found = sampled & ~refused
  if found == 0 { return }
  lifetimes = callers.streams.lifetimes(shape, index, found)
  var keys = [no_key; lanes], notes = [u64(0); lanes]
  for lane in 0..lanes {
    offset = if has_lane(found, lane) { max(time[lane] - @starts[lane], 0) } else { 0 }
    key = @layout.key(offset, caller, @finds.size)
    keys[lane] = if has_lane(found, lane) { key } else { no_key }
    freed = min(time[lane] + lifetimes[lane], shape.end)
    notes[lane] = (u64(freed) << flag_bits)
      | flag_in(suspects, lane, suspect_flag)
      | flag_in(boosted, lane, boosted_flag)
      | flag_in(too_large, lane, too_large_flag)
  }

  @finds.push(Finds { keys, notes, indexes: index })
}

inline fn flag_in(mask: Mask, lane: Lane, flag: u64) -> u64 {
  if has_lane(mask, lane) { flag } else { 0 }
}

fn Schedule.refuse_bugs(edit self, caller: Size, lane: Lane, index: Amount, is_too_large: Bool) {
  callers = @squad.callers[caller]
  site = @squad.model.sites[callers.site]
  stream = callers.streams.lane(site.shape, lane)
  for bug in 0..stream.site.bugs.size {
    if stream.occurrence(bug, index) is none { continue }
    edit refused = @refusals.bugs[site.first_bug + bug][lane]
    if is_too_large { refused.too_large += 1 } else { refused.no_slot += 1 }
  }
}

inline fn Schedule.draw_next(edit self, caller: Size) {
  callers = @squad.callers[caller]
  Cursor { index, time, boosted } = @cursors[caller]
  moving = @in_window(time)
  var starts: Row = [0; lanes], next: Row = [0; lanes]
  for lane in 0..lanes {
    starts[lane] = min(index[lane] + 1, callers.streams.count[lane])
  }

  found = @samplers[callers.site].candidates(
    callers.sampling_dice, starts, callers.streams.count, boosted, moving,
  )
  for lane in 0..lanes {
    next[lane] = if has_lane(moving, lane) { found[lane] } else { index[lane] }
  }

  @cursors[caller].index = next
}

// Returns the lanes whose new candidates are in the window.
inline fn Schedule.update_time(edit self, caller: Size) -> Mask {
  callers = @squad.callers[caller]
  shape = @squad.model.sites[callers.site].shape
  time = callers.streams.times(shape, @cursors[caller].index, every_lane)
  @cursors[caller].time = time
  @in_window(time)
}

fn Schedule.sort(edit self) {
  height = @finds.size
  @columns.grow_to(lanes * height, 0)
  for lane in 0..lanes {
    edit column = @columns[lane * height..(lane + 1) * height]
    var count = 0
    for finds in @finds {
      column[count] = finds.keys[lane]
      count += Int(finds.keys[lane] != no_key)
    }

    @set_steps(lane, 0, lane * height, count)
  }
}

// Sorts `count` keys from this place in `columns`, and makes them a lane's steps from `first` on.
fn Schedule.set_steps(edit self, lane: Lane, first: Size, place: Size, count: Size) {
  edit keys = @columns[place..place + count]
  numbers.sort_u64s(edit keys)
  @counts[lane] = first + count
  @steps.grow_to(first + count, Step { keys: [0; lanes], notes: [0; lanes] })
  for offset, key in keys {
    @steps[first + offset].keys[lane] = key
    @steps[first + offset].notes[lane] = @finds[@layout.finds_in(key)].notes[lane]
  }
}

// Ends the boost of the caller whose sample at this step has been guarded.
pub fn Schedule.see(edit self, step: Size, lane: Lane) {
  caller = @caller(step, lane)
  callers = @squad.callers[caller]
  site = @squad.model.sites[callers.site]
  Samplers { seen, unseen } = @samplers[callers.site]
  count = callers.streams.count[lane]
  @forecast.add(site.period, lane, F64(count) * seen.top_chance, -F64(count) * unseen.top_chance)

  // Most callers are never sampled again.
  next = seen.candidate(@index(step, lane) + 1, count, callers.sampling_dice[lane])
  edit cursor = @cursors[caller]
  cursor.boosted &= ~(u64(1) << lane)
  cursor.index[lane] = next
  cursor.time[lane] = @squad.model.end
  if next < count { @add_late_samples(step, lane, caller) }
}

// Adds the samples that a caller has in the rest of the window, now that it's been seen.
fn Schedule.add_late_samples(edit self, step: Size, lane: Lane, caller: Size) {
  callers = @squad.callers[caller]
  stream = callers.streams.lane(@squad.model.sites[callers.site].shape, lane)
  (sampler, dice) = (@samplers[callers.site].seen, callers.sampling_dice[lane])
  @columns.clear()
  var index = sampler.next(stream, @index(step, lane) + 1, dice)
  while index < stream.count and stream.time(index) < @ends[lane] {
    if @finds.size >= 1 << @layout.caller_shift { fail Unsuited {} }
    time = stream.time(index)
    @columns.push(@layout.key(time - @starts[lane], caller, @finds.size))
    freed = min(time + stream.lifetime(index), @squad.model.end)
    note = (u64(freed) << flag_bits)
      | (if stream.site.bugs.is_empty() { 0 } else { suspect_flag })
      | (if stream.size(index) > @squad.model.page_bytes { too_large_flag } else { 0 })
    @finds.push(Finds { keys: [no_key; lanes], notes: [note; lanes], indexes: [index; lanes] })
    index = sampler.next(stream, index + 1, dice)
  }

  @cursors[caller].index[lane] = index
  if index < stream.count { @cursors[caller].time[lane] = stream.time(index) }
  if @columns.is_empty() { return }
  for later in @steps[step + 1..@counts[lane]] { @columns.push(later.keys[lane]) }
  @set_steps(lane, step + 1, 0, @columns.size)
}

inline fn KeyLayout.key(self, since_start: Small, caller: Size, finds: Size) -> u64 {
  (u64(since_start) << @time_shift) | (u64(caller) << @caller_shift) | u64(finds)
}

inline fn KeyLayout.finds_in(self, key: u64) -> Int { Int(key & ((u64(1) << @caller_shift) - 1)) }

inline fn KeyLayout.caller_in(self, key: u64) -> Int {
  Int((key & ((u64(1) << @time_shift) - 1)) >> @caller_shift)
}

// A sample in each of the `present` lanes. Only the `suspects` can have a bug. One that's `boosted`
// is void if its caller has been seen since the window began.
pub data Samples {
  present: Mask,
  suspects: Mask,
  boosted: Mask,
  too_large: Mask,
  time: Row,
  freed: Row,
}

pub fn Schedule.step_count(self) -> Size { @counts.max() else 0 }

pub inline fn Schedule.samples(self, step: Size) -> Samples {
  Step { keys, notes } = @steps[step]
  var time: Row = [0; lanes], freed: Row = [0; lanes]
  for lane in 0..lanes {
    time[lane] = @starts[lane] + Int(keys[lane] >> @layout.time_shift)
    freed[lane] = Int(notes[lane] >> flag_bits)
  }

  present = lanes_where(lane => step < @counts[lane])
  Samples {
    present,
    suspects: present & lanes_where(lane => notes[lane] & suspect_flag != 0),
    boosted: present & lanes_where(lane => notes[lane] & boosted_flag != 0),
    too_large: present & lanes_where(lane => notes[lane] & too_large_flag != 0),
    time,
    freed,
  }
}

pub inline fn Schedule.caller(self, step: Size, lane: Lane) -> Size {
  @layout.caller_in(@steps[step].keys[lane])
}

pub fn Schedule.index(self, step: Size, lane: Lane) -> Small {
  @finds[@layout.finds_in(@steps[step].keys[lane])].indexes[lane]
}
