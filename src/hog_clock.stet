// Times the hogs of one site on one device.
import ./outcomes { Total }
import ./pool { Micros }
import ./tally { Hogs }

// It's only told what has happened, and never when a free is due, so a crash has nothing to take
// back. The hogs' time is the sum of their ends less the sum of their starts, so it needs no list.
pub type HogClock {
  pub readonly blocks: Total = 0,
  frees: Total = 0,
  ends_less_starts: i128 = 0,  // which lacks the ends of those that are live
}

pub fn HogClock.new() -> HogClock { HogClock {} }

pub fn HogClock.allocate(edit self, now: Micros) {
  @blocks += 1
  @ends_less_starts -= now
}

pub fn HogClock.free(edit self, now: Micros) {
  @frees += 1
  @ends_less_starts += now
}

// The live hogs hold their slots until the device stops. After a crash, none is live at the end.
pub fn HogClock.close(self, stop: Micros, has_crashed: Bool) -> Hogs {
  live = @blocks - @frees
  Hogs {
    blocks: @blocks,
    live_at_end: if has_crashed { 0 } else { live },
    slot_micros: @ends_less_starts + i128(live) * stop,
  }
}

test "a hog's time runs to its free, or else until the device stops" {
  var clock = HogClock.new()
  for time in [5, 10, 12] { clock.allocate(time) }
  clock.free(30)
  expect clock.close(100, false) == Hogs { blocks: 3, live_at_end: 2, slot_micros: 25 + 90 + 88 }
  expect clock.close(40, true) == Hogs { blocks: 3, slot_micros: 25 + 30 + 28 }
}
