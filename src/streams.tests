import random
import ./ranges { Amounts }
import ./workload { Bug }

// Small numbers are as likely as large ones, which make estimates doubtful.
fn up_to_bits(edit rng: random.Rng, bits: Int) -> Int { rng.below(1 << rng.between(0, bits)) }

fn random_range(edit rng: random.Rng, bits: Int) -> (Int, Int) {
  low = 1 + up_to_bits(edit rng, bits - 1)
  (low, low + up_to_bits(edit rng, bits - 1))
}

test "each sure lane gives what a stream does, for numbers of any size" {
  for seed in 0..2000 {
    var rng = random.new(seed)
    (fewest, most) = random_range(edit rng, 48)
    (start, stop) = random_range(edit rng, 47)
    (smallest, largest) = random_range(edit rng, 60)
    (shortest, longest) = random_range(edit rng, 60)
    one_in = 1 + up_to_bits(edit rng, if seed % 2 == 0 { 4 } else { 59 })
    site = Site {
      name: "site",
      allocations: Amounts { low: fewest, high: most },
      during: Times { low: start, high: stop },
      size: Amounts { low: smallest, high: largest },
      lifetime: Times { low: shortest, high: longest },
      bugs: [Bug { name: "bug", one_in, access: :use_after_free(Times { low: 0, high: 0 }) }],
    }

    shape = Shape.new(site, Time { micros: stop + 1 })
    dice = DiceRow.by(lane => Dice.new(seed).at(lane))
    var indexes: Row = [0; lanes]
    streams = Streams.new(shape, dice, lanes)
    for lane in 0..lanes { indexes[lane] = rng.below(streams.count[lane]) }

    (times, time_doubts) = streams.times(shape, indexes)
    (sizes, size_doubts) = streams.sizes(shape, indexes)
    (lifetimes, lifetime_doubts) = streams.lifetimes(shape, indexes)
    suspects = streams.suspects(shape, indexes)
    for lane, index in indexes {
      stream = Stream.new(site, Time { micros: stop + 1 }, dice.lane(lane))
      expect streams.count[lane] == stream.count
      expect times[lane] == stream.time(index) or has_lane(time_doubts, lane)
      expect sizes[lane] == stream.size(index) or has_lane(size_doubts, lane)
      expect lifetimes[lane] == stream.lifetime(index) or has_lane(lifetime_doubts, lane)
      occurs = stream.occurrence(0, index) is not none
      expect has_lane(suspects, lane) == occurs or (not occurs and one_in > 1 << 40)
    }

    expect streams.times(shape, streams.count) == ([stop + 1; lanes], 0)

    // Doubts are for numbers near the limits of a float.
    expect time_doubts == 0 or stop > 1 << 32
    expect size_doubts == 0 or largest > 1 << 32
    expect lifetime_doubts == 0 or longest > 1 << 32
  }
}
