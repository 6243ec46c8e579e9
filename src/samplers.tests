import random
import ./ranges { Amounts, Time, Times }
import ./rows { for_each_lane }
import ./workload { Stream }

test "the quick logarithm is well within its error" {
  for seed in 0..100_000 {
    dice = Dice.new(seed)
    expect (quick_ln(dice) - dice.fraction().ln()).abs() < 0.7 * ln_error
  }
}

test "each lane finds the samples that a sampler does, at any rate" {
  for seed in 0..2000 {
    var rng = random.new(seed)
    rarity = 1 + rng.below(1 << rng.between(0, 60))
    sampling: Sampling = if rng.chance(0.5) { :one_in(rarity) } else { :per_bytes(rarity) }
    count = rng.below(1 << 48)
    site = Site {
      name: "site",
      allocations: Amounts { low: count, high: count },
      during: none,
      size: Amounts { low: 1, high: rng.between(1, 6000) },
      lifetime: Times { low: 1, high: 1 },
    }

    stream = Stream.new(site, Time { micros: 1000 }, Dice.new(seed))
    samplers = Samplers.new(sampling, rng.between(1, 2000), site)
    boosted = u64(rng.below(1 << lanes))
    dice = DiceRow.by(lane => Dice.new(seed).at(lane))
    var starts: Row = [0; lanes], sizes: Row = [0; lanes]
    for lane in 0..lanes { starts[lane] = rng.between(0, count) }

    var (found, doubts) = samplers.candidates(dice, starts, [count; lanes], boosted)
    for_each_lane(doubts, lane => {
      sampler = samplers.pick(has_lane(boosted, lane))
      expect sampler.top_chance < 1e-4
      found[lane] = sampler.candidate(starts[lane], count, dice.lane(lane))
    })

    for lane in 0..lanes { sizes[lane] = stream.size(found[lane]) }
    kept = samplers.keep(dice, found, sizes, boosted)
    for lane in 0..lanes {
      sampler = if has_lane(boosted, lane) { samplers.unseen } else { samplers.seen }
      sample = sampler.next(stream, starts[lane], dice.lane(lane))
      if has_lane(kept, lane) or found[lane] == count {
        expect sample == found[lane]
      } else {
        expect sample > found[lane]
          and sample == sampler.next(stream, found[lane] + 1, dice.lane(lane))
      }
    }
  }
}
