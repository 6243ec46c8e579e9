// Lists a squad's samples in order of time, one window at a time.
//
// A boosted caller's chain is walked as if it stayed unseen. If one of its blocks is then guarded,
// its later samples in the window are void, and `end_boost` adds those of its new chain.
import sorted/numbers
import ./chains { Chains, Refusals }
import ./forecast { Forecast }
import ./gaps { Gaps }
import ./rows { Lane, Mask, Row, Small, lanes, lanes_where }
import ./samplers { Samplers }
import ./squad { Squad }
import ./window {
  KeyLayout, Openings, Window, boosted_flag, lifetime_in, no_key, suspect_flag, too_large_flag,
}

// Returns how many samples a window should have. Each one costs a look at every caller.
pub fn usual_window(callers: Size) -> Size { max(224, callers / 4) }

pub type Schedule {
  squad: read Squad,
  samplers: [Samplers],  // for each site
  window_samples: Size,
  forecast: Forecast,
  chains: Chains,
  window: Window,
  columns: List<u64>,  // where each lane's keys are sorted
  steps: List<Step>,
  counts: [Size; lanes] = [0; lanes],  // of the steps in which each lane has a sample
  pub readonly step_count: Size = 0,
}

// Each lane's nth sample in the window.
data Step { keys: [u64; lanes], notes: [u64; lanes], callers: [Size; lanes] }

const empty_step = Step { keys: [0; lanes], notes: [0; lanes], callers: [0; lanes] }

pub simd fn Schedule.new(
  squad: read Squad,
  samplers: [Samplers],
  window_samples: Size,
) -> Schedule {
  layout = KeyLayout.new(squad.callers.size, window_samples, squad.model.end)
    else panic("a model without a layout isn't run in squads")
  var forecast = Forecast.new(squad.model.periods)
  for callers in squad.callers {
    forecast.add(
      squad.model.sites[callers.site].period,
      callers.streams.count,
      samplers[callers.site].unseen.top_chance,
    )
  }

  // Lists that grew a little at a time would leave the heap full of holes.
  usual_finds = squad.callers.size + 6 * window_samples
  var columns = List<u64>(), steps = List<Step>()
  columns.reserve(lanes * usual_finds)
  steps.reserve(2 * window_samples)
  Schedule {
    squad,
    samplers,
    window_samples,
    forecast,
    chains: Chains.new(squad, samplers, usual_finds),
    columns,
    steps,
    window: Window {
      start: 0,
      end: 0,
      openings: Openings { boosted: [0; lanes], others: [0; lanes] },
      layout,
    },
  }
}

pub fn Schedule.refusals(self) -> read Refusals { @chains.refusals }

pub fn Schedule.gaps(self) -> read Gaps { @chains.gaps }

// Moves on to the next window, or returns false if the run is over.
pub fn Schedule.next_window(edit self, openings: Openings) -> Bool {
  (start, layout) = (@window.end, @window.layout)
  if start == @squad.model.end {
    @chains.finish()
    return false
  }

  limit = min(start + layout.longest_window(), @squad.model.end)
  end = @forecast.end(start, limit, openings, F64(@window_samples))
  @window = Window { start, end, openings, layout }
  @chains.walk(@window)
  @sort()
  true
}

simd fn Schedule.sort(edit self) {
  finds = @chains.finds()
  height = finds.size
  @columns.grow_to(lanes * height, 0)
  var ends = [0; lanes]
  for lane in 0..lanes { ends[lane] = lane * height }
  for row in finds {
    for lane in 0..lanes {
      @columns[ends[lane]] = row.keys[lane]
      ends[lane] += Int(row.keys[lane] != no_key)
    }
  }

  for lane in 0..lanes { @counts[lane] = ends[lane] - lane * height }
  @step_count = @counts.max() else 0
  for lane in 0..lanes {
    numbers.sort_u64s(edit @columns[lane * height..ends[lane]])
    @columns[ends[lane]..lane * height + @step_count].fill(0)
  }

  // Lanes that are at the same step tend to read the same finds, so this goes step by step.
  @steps.grow_to(@step_count, empty_step)
  for number, edit step in @steps[..@step_count] {
    for lane in 0..lanes {
      key = @columns[lane * height + number]
      step.keys[lane] = key
      step.notes[lane] = finds[@window.finds_in(key)].notes[lane]
    }

    for lane in 0..lanes { step.callers[lane] = @window.caller_in(step.keys[lane]) }
  }
}

// Ends the boost of the caller whose sample at this step has been guarded.
pub inline fn Schedule.end_boost(edit self, step: Size, lane: Lane) {
  caller = @caller(step, lane)
  own = @squad.callers[caller]
  Samplers { seen, unseen, .. } = @samplers[own.site]
  @forecast.end_boost(
    @squad.model.sites[own.site].period,
    lane,
    own.streams.count[lane],
    unseen.top_chance,
    seen.top_chance,
  )

  found = @chains.finds().size
  @chains.end_boost(caller, lane, @index(step, lane), @window)
  if @chains.finds().size > found { @add_finds(step + 1, lane, found) }
}

// Sorts a lane's finds from this number on into its steps from `first` on.
fn Schedule.add_finds(edit self, first: Size, lane: Lane, number: Size) {
  @columns.clear()
  for row in @chains.finds()[number..] { @columns.push(row.keys[lane]) }
  for step in @steps[first..@counts[lane]] { @columns.push(step.keys[lane]) }
  numbers.sort_u64s(edit @columns)
  @counts[lane] = first + @columns.size
  @step_count = max(@step_count, @counts[lane])
  @steps.grow_to(@step_count, empty_step)
  for offset, key in @columns {
    edit step = @steps[first + offset]
    step.keys[lane] = key
    step.notes[lane] = @chains.finds()[@window.finds_in(key)].notes[lane]
    step.callers[lane] = @window.caller_in(key)
  }
}

// A sample in each of the `present` lanes. Only the `suspects` can have a bug. One that's `boosted`
// is void if its caller has been seen since the window began.
pub data Samples {
  present: Mask,
  suspects: Mask,
  boosted: Mask,
  too_large: Mask,
  time: Row,
  lifetime: [Int; lanes],
  freed: Row,  // or the end of the run, if that comes first
}

pub inline fn Schedule.samples(self, step: Size) -> Samples {
  Step { keys, notes, .. } = @steps[step]
  present = lanes_where(lane => step < @counts[lane])
  var time: Row = [0; lanes], lifetime = [0; lanes], freed: Row = [0; lanes]
  for lane in 0..lanes {
    time[lane] = @window.time_in(keys[lane])
    lifetime[lane] = lifetime_in(notes[lane])
    freed[lane] = min(time[lane] + lifetime[lane], @squad.model.end)
  }

  Samples {
    present,
    suspects: present & lanes_where(lane => notes[lane] & suspect_flag != 0),
    boosted: present & lanes_where(lane => notes[lane] & boosted_flag != 0),
    too_large: present & lanes_where(lane => notes[lane] & too_large_flag != 0),
    time,
    lifetime,
    freed,
  }
}

// If the lane has no sample at this step, it's any caller.
pub inline fn Schedule.caller(self, step: Size, lane: Lane) -> Size { @steps[step].callers[lane] }

pub inline fn Schedule.index(self, step: Size, lane: Lane) -> Small {
  @chains.finds()[@window.finds_in(@steps[step].keys[lane])].indexes[lane]
}
