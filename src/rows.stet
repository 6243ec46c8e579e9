// A row has a number for each of eight devices, in a lane of its own. In a `simd fn`, a loop over
// the lanes becomes vector instructions, so eight devices cost little more than one.

pub const lanes = 8

pub type Lane = Int where 0 <= it < lanes

// A time or an allocation's index that a float can hold exactly.
pub type Small = Int where 0 <= it < 1 << 52

pub type Row = [Small; lanes]

// A set of lanes, with a bit for each.
pub type Mask = u64

pub const every_lane: Mask = (1 << lanes) - 1

pub inline fn lanes_where(holds: fn(Lane) -> Bool) -> Mask {
  var mask: Mask = 0
  for lane in 0..lanes {
    mask |= if holds(lane) { u64(1) << lane } else { 0 }
  }

  mask
}

pub inline fn has_lane(mask: Mask, lane: Lane) -> Bool { mask & (u64(1) << lane) != 0 }

pub inline fn for_each_lane<E>(mask: Mask, visit: fn(Lane) fails E) {
  var rest = mask
  while rest != 0 {
    visit(rest.trailing_zeros())
    rest &= rest - 1
  }
}

// Vectors have no logarithm and no 128-bit product, so a row works in floats, with a bound on their
// error. That nearly always settles which whole number the exact code would get. In a lane where it
// doesn't, the exact code is asked.
pub data Estimate { whole: Small, is_doubtful: Bool }

// Rounds down a number that's within `error` of this one. From 2^52 up, the error must be at least
// a half, and so the estimate is doubtful.
pub inline fn Estimate.floor(number: F64, error: F64) -> Estimate {
  floor = number.floor()
  Estimate {
    whole: Int((floor + F64(1 << 52)).bits() & ((1 << 52) - 1)),
    is_doubtful: (number - floor - 0.5).abs() + error > 0.5,
  }
}

test "a mask's lanes are visited in order" {
  var visited = List<Int>()
  for_each_lane(lanes_where(lane => lane % 3 == 1), lane => visited.push(lane))
  expect visited == [1, 4, 7]
}

test "an estimate is doubtful if its error could cross a whole number" {
  expect Estimate.floor(each(7.01, 7.5, 7.99), 0.001) == Estimate { whole: 7, is_doubtful: false }
  expect Estimate.floor(each(7.0, 7.0005, 7.9995, -0.0005), 0.001).is_doubtful
  expect Estimate.floor(each(7.5, 1e18), 0.6).is_doubtful
  expect Estimate.floor(each(0.0, -0.0), 0.0) == Estimate { whole: 0, is_doubtful: false }
}
