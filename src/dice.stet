// Random numbers that are looked up by a path, such as device, call site and allocation, and not
// drawn in turn. So nothing that one part of the simulation asks for can change what another gets,
// and the billionth allocation is as cheap to look at as the first.
import ./rows { Lane, lanes }

pub type Dice { bits: u64 }

pub fn Dice.new(seed: Int) -> Dice { Dice { bits: 0 }.at(seed) }

// Returns the dice one step further along the path. This is output n of SplitMix64.
pub inline fn Dice.at(self, n: Int) -> Dice {
  var bits = @bits +% (u64.wrap(n) +% 1) *% 0x9e37_79b9_7f4a_7c15
  bits = (bits ^ (bits >> 30)) *% 0xbf58_476d_1ce4_e5b9
  bits = (bits ^ (bits >> 27)) *% 0x94d0_49bb_1331_11eb
  Dice { bits: bits ^ (bits >> 31) }
}

pub fn Dice.below(self, limit: Int) -> Int {
  require limit > 0
  claim 0 <= result < limit

  Int(@bits.mul_high(u64(limit)))
}

// Returns a number that's above 0 and at most 1.
pub inline fn Dice.fraction(self) -> F64 { F64(Int(@bits >> 11) + 1) / F64(1 << 53) }

// Returns `fraction()` as a number from 1 to 2, and how many times to halve that.
pub inline fn Dice.split_fraction(self) -> (F64, Int) {
  numerator = (@bits >> 11) + 1
  zeros = numerator.leading_zeros()
  (F64.from_bits(((numerator <<% zeros) >> 11) | F64(1).bits()), zeros - 10)
}

// Returns the share of its limit that `below` picks, to within 2^-52.
pub inline fn Dice.below_one(self) -> F64 { F64.from_bits((@bits >> 12) | F64(1).bits()) - 1.0 }

// A limit for `below`, and about how many of all dice give each number below it.
pub type Odds { pub readonly limit: Int where 1 <= it <= 1 << 60, pub readonly width: u64 }
  claim @width == u64.max_value() / u64(@limit)

pub fn Odds.new(limit: Int) -> Odds { Odds { limit, width: u64.max_value() / u64(limit) } }

// A test that vectors can make. It's true if `below` gives this number, and seldom otherwise.
pub inline fn Dice.may_give(self, odds: Odds, number: u64) -> Bool {
  claim if @below(odds.limit) == number { result }

  proof share_has_its_dice(Int(@bits), odds.limit, Int(odds.width), Int(number))
  @bits -% number *% odds.width <= odds.width +% number
}

proof fn share_has_its_dice(bits: Int, limit: Int, width: Int, number: Int) {
  require 0 <= bits < 1 << 64, 1 <= limit <= 1 << 60, width == ((1 << 64) - 1) / limit
  claim if number == bits * limit / (1 << 64) {
    0 <= number * width <= bits and bits - number * width <= width + number < 1 << 64
  }

  if number == bits * limit / (1 << 64) {
    prove width * limit < 1 << 64 <= (width + 1) * limit
    prove number * width * limit <= bits * limit
  }
}

// Dice for each lane. The compiler loads these as one vector, which it doesn't for `[Dice; lanes]`.
pub type DiceRow { bits: [u64; lanes] }

pub inline fn DiceRow.by(dice_for: fn(Lane) -> Dice) -> DiceRow {
  var bits = [u64(0); lanes]
  for lane in 0..lanes { bits[lane] = dice_for(lane).bits }
  DiceRow { bits }
}

pub inline fn DiceRow.lane(self, lane: Lane) -> Dice { Dice { bits: @bits[lane] } }

pub inline fn DiceRow.repeat(self, lane: Lane) -> DiceRow { DiceRow.by(_ => @lane(lane)) }

pub inline fn DiceRow.at(self, n: Int) -> DiceRow { DiceRow.by(lane => @lane(lane).at(n)) }

test "it gives SplitMix64's published outputs" {
  expect Dice { bits: 1234567 }.at(0).bits == 6457827717110365317
  expect Dice { bits: 1234567 }.at(1).bits == 3203168211198807973
}

test "the ends of the ranges" {
  (lowest, highest) = (Dice { bits: 0 }, Dice { bits: u64.max_value() })
  expect lowest.below(6) == 0 and highest.below(6) == 5
  expect lowest.fraction() > 0.0 and highest.fraction() == 1.0
  expect lowest.below_one() == 0.0 and highest.below_one() == 1.0 - F64.epsilon()
}

test "a split fraction is the same number, however small" {
  dice = Dice { bits: each(u64.max_value(), 0x9e37_79b9_7f4a_7c15) >> each(0..64) }
  (number, halvings) = dice.split_fraction()
  expect 1.0 <= number < 2.0 and number.ldexp(-halvings) == dice.fraction()
}
