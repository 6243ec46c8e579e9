// Predicts how many samples a stretch of time will have, so that a run can be cut into windows
// that fit in the cache. A wrong prediction costs time or memory, and never changes a result.
import ./rows { Lane, Row, Small, lanes, lanes_where }
import ./squad { Period }
import ./window { Openings }

pub type Forecast { periods: [Period], expected: List<Expected> }

// A period's samples, from the callers that are still as they began, and those whose boost is over.
data Expected { first: [F64; lanes] = [0.0; lanes], later: [F64; lanes] = [0.0; lanes] }

pub fn Forecast.new(periods: [Period]) -> Forecast {
  Forecast { periods, expected: List.filled(periods.size, Expected {}) }
}

// Adds a caller, which makes this many allocations on each device.
pub inline fn Forecast.add(edit self, period: Size, count: Row, chance: F64) {
  var sums = [0.0; lanes]
  for lane in 0..lanes {
    sums[lane] = @expected[period].first[lane] + F64(count[lane]) * chance
  }

  @expected[period].first = sums
}

pub inline fn Forecast.end_boost(
  edit self,
  period: Size,
  lane: Lane,
  count: Small,
  from: F64,
  to: F64,
) {
  edit expected = @expected[period]
  expected.first[lane] -= F64(count) * from
  expected.later[lane] += F64(count) * to
}

// Chooses where a window ends, so that its busiest lane has about `target` samples that could get a
// slot. That's no later than `limit`, and after `start`, however crowded that microsecond is.
pub simd fn Forecast.end(
  self,
  start: Small,
  limit: Small,
  openings: Openings,
  target: F64,
) -> Small {
  require start < limit
  claim start < result <= limit

  if not @is_crowded(start, limit, openings, target) { return limit }

  // This is a binary search, which stops when it's within 3%.
  opening = max(start, openings.boosted.min() else 0)
  var low = min(opening + 1, limit), high = limit
  while high - low > 1 + (low - opening) / 32 {
    invariant start < low <= high <= limit

    middle = (low + high) / 2
    if @is_crowded(start, middle, openings, target) { high = middle } else { low = middle }
  }

  low
}

inline fn Forecast.is_crowded(
  self,
  start: Small,
  end: Small,
  openings: Openings,
  target: F64,
) -> Bool {
  var samples = [0.0; lanes]
  for index, period in @periods {
    expected = @expected[index]
    span = max(period.span, 1)
    (from, to) = (max(start, period.start), min(end, period.start + span))
    per_micro = 1.0 / F64(span)
    for lane in 0..lanes {
      first = F64(max(to - max(from, openings.boosted[lane]), 0))
      later = F64(max(to - max(from, openings.others[lane]), 0))
      samples[lane] += (first * expected.first[lane] + later * expected.later[lane]) * per_micro
    }
  }

  lanes_where(lane => samples[lane] > target) != 0
}
