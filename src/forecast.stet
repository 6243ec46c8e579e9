// Predicts how many samples a stretch of time will have, so that a run can be cut into windows
// that fit in the cache. A wrong prediction costs time or memory, and never changes a result.
import ./rows { Lane, Row, lanes, lanes_where }
import ./squad { Period }

// For each period, how many samples are expected from the callers that a device has seen, and from
// those that it hasn't.
pub type Forecast { periods: [Period], expected: List<Expected> }

data Expected { seen: [F64; lanes] = [0.0; lanes], unseen: [F64; lanes] = [0.0; lanes] }

// The earliest times at which the two kinds of caller could be given a slot. Samples before these
// are refused without going into a window.
pub data Openings { seen: Row, unseen: Row }

pub fn Forecast.new(periods: [Period]) -> Forecast {
  Forecast { periods, expected: List.filled(periods.size, Expected {}) }
}

// Adds samples to a period, or with negative numbers takes them away.
pub inline fn Forecast.add(edit self, period: Size, lane: Lane, seen: F64, unseen: F64) {
  @expected[period].seen[lane] += seen
  @expected[period].unseen[lane] += unseen
}

// Chooses where each lane's window ends, so that it has about `target` samples. It's no later than
// its limit, and if there's room, it's after its start, however crowded that microsecond is.
pub simd fn Forecast.ends(self, starts: Row, limits: Row, openings: Openings, target: F64) -> Row {
  var seen_from = copy starts, unseen_from = copy starts, low = copy starts, high = copy limits
  for lane in 0..lanes {
    seen_from[lane] = max(starts[lane], openings.seen[lane])
    unseen_from[lane] = max(starts[lane], openings.unseen[lane])
    low[lane] = min(unseen_from[lane] + 1, limits[lane])
  }

  // This is a binary search, which tries the limit first, and stops when it's within 3%.
  var tried = copy limits
  loop {
    samples = @between(seen_from, unseen_from, tried)
    for lane in 0..lanes {
      low[lane] = if samples[lane] <= target { tried[lane] } else { low[lane] }
      high[lane] = if samples[lane] <= target { high[lane] } else { tried[lane] }
      tried[lane] = (low[lane] + high[lane]) >> 1
    }

    if lanes_where(lane => high[lane] - low[lane] > 1 + ((low[lane] - unseen_from[lane]) >> 5))
        == 0 {
      return low
    }
  }
}

inline fn Forecast.between(self, seen_from: Row, unseen_from: Row, to: Row) -> [F64; lanes] {
  var samples = [0.0; lanes]
  for index, period in @periods {
    expected = @expected[index]
    span = max(period.span, 1)
    per_micro = 1.0 / F64(span)
    for lane in 0..lanes {
      last = min(to[lane], period.start + span)
      seen = F64(max(last - max(seen_from[lane], period.start), 0))
      unseen = F64(max(last - max(unseen_from[lane], period.start), 0))
      samples[lane] += (seen * expected.seen[lane] + unseen * expected.unseen[lane]) * per_micro
    }
  }

  samples
}
