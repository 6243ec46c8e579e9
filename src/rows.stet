// A row has a number for each of eight devices, in a lane of its own. In a `simd fn`, a loop over
// the lanes becomes vector instructions, so eight devices cost little more than one.

pub const lanes = 8

pub type Lane = Int where 0 <= it < lanes

// A time or an allocation's index that a float can hold exactly.
pub type Small = Int where 0 <= it < 1 << 52

pub type Row = [Small; lanes]

// A set of lanes, with a bit for each.
pub type Mask = u64

pub const every_lane: Mask = (1 << lanes) - 1

pub inline fn lanes_where(holds: fn(Lane) -> Bool) -> Mask {
  claim result <= every_lane and every lane in 0..lanes { has_lane(result, lane) == holds(lane) }

  var mask: Mask = 0
  for lane in 0..lanes {
    mask |= if holds(lane) { u64(1) << lane } else { 0 }
  }

  mask
}

pub inline fn has_lane(mask: Mask, lane: Lane) -> Bool { mask & (u64(1) << lane) != 0 }

pub inline fn only_lane(lane: Lane) -> Mask { u64(1) << lane }

pub inline fn for_each_lane<E>(mask: Mask, visit: fn(Lane) fails E) {
  var rest = mask
  while rest != 0 {
    visit(rest.trailing_zeros())
    rest &= rest - 1
  }
}

// Rounds down a number from 0 to 2^52, in a way that vectors can.
pub inline fn whole_part(number: F64) -> Small {
  Int((number.floor() + F64(1 << 52)).bits() & ((1 << 52) - 1))
}

test "a mask's lanes are visited in order" {
  var visited = List<Int>()
  for_each_lane(lanes_where(lane => lane % 3 == 1), lane => visited.push(lane))
  expect visited == [1, 4, 7]
}

expect [0.0, 0.99, 7.0, 4e15 + 0.5].map(number => whole_part(number))
  == [0, 0, 7, 4_000_000_000_000_000]
