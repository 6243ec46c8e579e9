// A run is cut into windows of time. In a window, a sample is two words: a key and a note.
import ./pool { Micros }
import ./rows { Lane, Row, Small }

// A window has too many samples to sort.
pub data Overcrowded {}

// The earliest times at which a boosted sample, and any other, could be given a slot.
pub data Openings { boosted: Row, others: Row }

pub data Window {
  start: Small where it < 1 << 48,
  end: Small,
  openings: Openings,
  layout: KeyLayout,
}

pub inline fn Window.opening(self, lane: Lane, is_boosted: Bool) -> Small {
  if is_boosted { @openings.boosted[lane] } else { @openings.others[lane] }
}

// A key has its sample's time since the window's start, then its caller, and then the number of the
// Finds that it's in. So keys sort as the allocations happen.
pub type KeyLayout { caller_shift: Shift, time_shift: Shift }

type Shift = Int where 16 <= it <= 50

pub const no_key = u64.max_value()

// `samples` is how many a lane should have in a window. Returns none if so few bits are left for
// the time that a run would need hundreds of windows for that reason alone.
pub fn KeyLayout.new(callers: Size, samples: Size, end: Small) -> KeyLayout? {
  // This leaves room for bursts, and for lanes that never find a sample in the same step.
  caller_shift = max((512 * samples + 4 * callers).bit_width(), 16)
  time_shift = try Shift.of(caller_shift + callers.bit_width())
  layout = KeyLayout { caller_shift, time_shift }
  if end / layout.longest_window() > 256 { none } else { layout }
}

pub fn KeyLayout.longest_window(self) -> Int { 1 << (63 - @time_shift) }

pub inline fn Window.most_finds(self) -> Int { 1 << @layout.caller_shift }

// The layout has room for each part. Rows also pass times outside the window, whose keys wrap and
// aren't used.
pub inline fn Window.key(self, time: Small, caller: Size, finds: Size) -> u64 {
  (u64.wrap(time - @start) <<% @layout.time_shift)
    | ((u64(caller) <<% @layout.caller_shift) | u64(finds))
}

pub inline fn Window.time_in(self, key: u64) -> Small { @start + Int(key >> @layout.time_shift) }

pub inline fn Window.caller_in(self, key: u64) -> Size {
  Int((key & ((u64(1) << @layout.time_shift) - 1)) >> @layout.caller_shift)
}

pub inline fn Window.finds_in(self, key: u64) -> Size {
  Int(key & ((u64(1) << @layout.caller_shift) - 1))
}

// A note has its block's whole lifetime, below these flags.
pub const boosted_flag: u64 = 1 << 61
pub const too_large_flag: u64 = 1 << 62
pub const suspect_flag: u64 = 1 << 63

pub inline fn note(
  lifetime: Micros,
  is_boosted: Bool,
  is_too_large: Bool,
  is_suspect: Bool,
) -> u64 {
  u64(lifetime)
    | (if is_boosted { boosted_flag } else { 0 })
    | (if is_too_large { too_large_flag } else { 0 })
    | (if is_suspect { suspect_flag } else { 0 })
}

pub inline fn lifetime_in(note: u64) -> Int { Int(note & (boosted_flag - 1)) }
