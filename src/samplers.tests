import random
import ./fixtures { site_of }
import ./ranges { Amounts, Time }
import ./rigged { close_calls, rigged }
import ./rows { for_each_lane }
import ./workload { Stream }

test "the quick logarithm is well within its error" {
  for seed in 0..100_000 {
    dice = Dice.new(seed)
    expect (quick_ln(dice) - dice.fraction().ln()).abs() < 0.7 * ln_error
  }
}

test "each lane finds the samples that a sampler does, at any rate" {
  for seed in 0..2000 {
    var rng = random.new(seed)
    rarity = 1 + rng.below(1 << rng.between(0, 60))
    sampling: Sampling = if rng.chance(0.5) { :one_in(rarity) } else { :per_bytes(rarity) }
    count = rng.below(1 << 48)
    site = Site { ..site_of(count), size: Amounts { low: 1, high: rng.between(1, 6000) } }
    stream = Stream.new(site, Time { micros: 1000 }, Dice.new(seed))
    samplers = Samplers.new(sampling, rng.between(1, 2000), site)
    boosted = u64(rng.below(1 << lanes))
    dice = DiceRow.by(lane => Dice.new(seed).at(lane))
    var starts: Row = [0; lanes], sizes: Row = [0; lanes]
    for lane in 0..lanes { starts[lane] = rng.between(0, count) }

    var (found, doubts) = samplers.candidates(dice, starts, [count; lanes], boosted)
    for_each_lane(doubts, lane => {
      sampler = samplers.pick(has_lane(boosted, lane))
      expect sampler.top_chance < 1e-4
      found[lane] = sampler.candidate(starts[lane], count, dice.lane(lane))
    })

    for lane in 0..lanes { sizes[lane] = stream.size(found[lane]) }
    kept = samplers.keep(dice, found, sizes, boosted)
    for lane in 0..lanes {
      sampler = if has_lane(boosted, lane) { samplers.unseen } else { samplers.seen }
      sample = sampler.next(stream, starts[lane], dice.lane(lane))
      if has_lane(kept, lane) or found[lane] == count {
        expect sample == found[lane]
      } else {
        expect sample > found[lane]
          and sample == sampler.next(stream, found[lane] + 1, dice.lane(lane))
      }
    }
  }
}

test "the quick logarithm is within its error all along its range, for fractions of any size" {
  for halvings in 0..54 {
    for step in 0..=2048 {
      dice = rigged([], (u64.max_value() - (u64(step) << 52)) >> halvings)
      expect (quick_ln(dice) - dice.fraction().ln()).abs() < 0.7 * ln_error
    }
  }
}

const most = (1 << 48) - 1

const endless = Site { ..site_of(most), size: Amounts { low: 1, high: 5000 } }

test "a gap that's a close call is right, or else doubtful" {
  for seed in 0..3000 {
    var rng = random.new(seed)
    samplers =
      Samplers.new(:one_in(1 + rng.below(1 << rng.between(0, 30))), rng.between(1, 50), endless)
    boosted = if rng.chance(0.5) { every_lane } else { 0 }
    sampler = samplers.pick(boosted != 0)
    wanted = sampler.candidate(
      0,
      most,
      rigged([0], (u64(rng.below(1 << 62)) << 2) >> [0, rng.below(54)][seed % 2]),
    )
    rolls = close_calls(bits => sampler.candidate(0, most, rigged([0], bits)) <= wanted)
    dice = DiceRow.by(lane => rigged([0], rolls[lane]))
    (found, doubts) = samplers.candidates(dice, [0; lanes], [most; lanes], boosted)
    for lane in 0..lanes {
      expect found[lane] == sampler.candidate(0, most, dice.lane(lane)) or has_lane(doubts, lane)
    }
  }
}

test "a chain isn't cut short when its last allocation is only just a candidate" {
  for seed in 0..1000 {
    var rng = random.new(seed)
    sampler = Sampler.new(:one_in(1 + rng.below(1 << rng.between(0, 60))), 1, endless)
    count = 1 + rng.below(1 << rng.between(0, 47))
    for bits in close_calls(bits => sampler.candidate(0, count, rigged([0], bits)) < count) {
      dice = rigged([0], bits)
      expect sampler.candidate(0, count, dice) == count
        or not sampler.surely_has_none(0, count, dice)
    }
  }
}

test "a candidate that's only just kept for its size, or turned down, is so in a row too" {
  for seed in 0..1000 {
    var rng = random.new(seed)
    samplers =
      Samplers.new(:per_bytes(1 + rng.below(1 << rng.between(0, 40))), rng.between(1, 50), endless)
    boosted = if rng.chance(0.5) { every_lane } else { 0 }
    sampler = samplers.pick(boosted != 0)
    stream = Stream.new(endless, Time { micros: 1000 }, Dice.new(seed))
    rolls = close_calls(bits => not sampler.keeps(stream, 0, rigged([1], bits)))
    dice = DiceRow.by(lane => rigged([1], rolls[lane]))
    expect samplers.keep(dice, [0; lanes], [stream.size(0); lanes], boosted)
      == lanes_where(lane => sampler.keeps(stream, 0, dice.lane(lane)))
  }
}
