// Dice that roll what a test asks for. An estimate can only be wrong right beside a roll at which
// the exact answer changes, and random dice almost never land there.
import ./dice { Dice }

const golden: u64 = 0x9e37_79b9_7f4a_7c15

// Returns the dice that have these bits at the end of the path. It runs SplitMix64 backward.
pub fn rigged(path: [Int], bits: u64) -> Dice {
  var earlier = bits
  for step in reverse path { earlier = unmix(earlier) -% u64(step + 1) *% golden }
  Dice.new(Int.wrap(unmix(earlier) *% 0xf1de_83e1_9937_733d -% 1))
}

fn unmix(mixed: u64) -> u64 {
  var bits = (mixed ^ (mixed >> 31) ^ (mixed >> 62)) *% 0x3196_42b2_d24d_8ec3
  bits = (bits ^ (bits >> 27) ^ (bits >> 54)) *% 0x96de_1b17_3f11_9089
  bits ^ (bits >> 30) ^ (bits >> 60)
}

// Returns the first number up to `last` that passes, or `last`. Those after it have to pass too.
pub fn first_where(last: u64, passes: fn(u64) -> Bool) -> u64 {
  var low = u64(0), high = last
  while low < high {
    middle = low + (high - low) / 2
    if passes(middle) { high = middle } else { low = middle + 1 }
  }

  low
}

// Returns a roll for each lane: those around the first that passes, and the lowest and highest.
pub fn close_calls(passes: fn(u64) -> Bool) -> [u64; 8] {
  edge = first_where(u64.max_value(), passes)
  [0, edge -% 8192, edge -% 2048, edge -% 1, edge, edge +% 2048, edge +% 8192, u64.max_value()]
}

test "rigged dice roll what they're asked to" (bits: u64) {
  expect rigged([2, 77], bits).at(2).at(77).below(1 << 62) == Int(bits >> 2)
}
