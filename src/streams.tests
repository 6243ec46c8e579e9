import random
import ./fixtures { at, bug_of, plain_site, site_of }
import ./ranges { Amounts }
import ./rigged { close_calls, first_where, rigged }
import ./workload { Bug }

// Small numbers are as likely as large ones, which make estimates doubtful.
fn up_to_bits(edit rng: random.Rng, bits: Int) -> Int { rng.below(1 << rng.between(0, bits)) }

fn random_range(edit rng: random.Rng, bits: Int) -> (Int, Int) {
  low = 1 + up_to_bits(edit rng, bits - 1)
  (low, low + up_to_bits(edit rng, bits - 1))
}

test "each sure lane gives what a stream does, for numbers of any size" {
  for seed in 0..2000 {
    var rng = random.new(seed)
    (fewest, most) = random_range(edit rng, 48)
    (start, stop) = random_range(edit rng, 47)
    (smallest, largest) = random_range(edit rng, 60)
    (shortest, longest) = random_range(edit rng, 60)
    one_in = 1 + up_to_bits(edit rng, if seed % 2 == 0 { 4 } else { 59 })
    site = Site {
      ..plain_site,
      allocations: Amounts { low: fewest, high: most },
      during: Times { low: start, high: stop },
      size: Amounts { low: smallest, high: largest },
      lifetime: Times { low: shortest, high: longest },
      bugs: [Bug { ..bug_of(:use_after_free(at(0))), one_in }],
    }

    shape = Shape.new(site, Time { micros: stop + 1 })
    dice = DiceRow.by(lane => Dice.new(seed).at(lane))
    var indexes: Row = [0; lanes]
    streams = Streams.new(shape, dice, lanes)
    for lane in 0..lanes { indexes[lane] = rng.below(streams.count[lane]) }

    (times, time_doubts) = streams.times(shape, indexes)
    (sizes, size_doubts) = streams.sizes(shape, indexes)
    (lifetimes, lifetime_doubts) = streams.lifetimes(shape, indexes)
    suspects = streams.suspects(shape, indexes)
    for lane, index in indexes {
      stream = Stream.new(site, Time { micros: stop + 1 }, dice.lane(lane))
      expect streams.count[lane] == stream.count
      expect times[lane] == stream.time(index) or has_lane(time_doubts, lane)
      expect sizes[lane] == stream.size(index) or has_lane(size_doubts, lane)
      expect lifetimes[lane] == stream.lifetime(index) or has_lane(lifetime_doubts, lane)
      occurs = stream.occurrence(0, index) is not none
      expect has_lane(suspects, lane) == occurs or (not occurs and one_in > 1 << 40)
    }

    expect streams.times(shape, streams.count) == ([stop + 1; lanes], 0)

    // Doubts are for numbers near the limits of a float.
    expect time_doubts == 0 or stop > 1 << 32
    expect size_doubts == 0 or largest > 1 << 32
    expect lifetime_doubts == 0 or longest > 1 << 32
  }
}

fn random_site(edit rng: random.Rng) -> Site {
  count = 1 + up_to_bits(edit rng, 47)
  (start, stop) = random_range(edit rng, 47)
  (smallest, largest) = random_range(edit rng, 54)
  (shortest, longest) = random_range(edit rng, 54)
  Site {
    ..site_of(count),
    during: Times { low: if rng.chance(0.5) { start } else { 0 }, high: stop },
    size: Amounts { low: smallest, high: largest },
    lifetime: Times { low: shortest, high: longest },
  }
}

const long_run = Time { micros: (1 << 48) - 1 }

test "a size or a lifetime that's a close call is right, or else doubtful" {
  for seed in 0..1000 {
    var rng = random.new(seed)
    site = random_site(edit rng)
    shape = Shape.new(site, long_run)
    for path in [[2, 0], [3, 0]] {
      is_size = path[0] == 2
      wanted = first_draw(site, Dice.new(seed), is_size)
      rolls = close_calls(bits => first_draw(site, rigged(path, bits), is_size) >= wanted)
      dice = DiceRow.by(lane => rigged(path, rolls[lane]))
      streams = Streams.new(shape, dice, lanes)
      (drawn, doubts) = if is_size {
        streams.sizes(shape, [0; lanes])
      } else {
        streams.lifetimes(shape, [0; lanes])
      }

      exact = List.filled_by(lanes, lane => first_draw(site, dice.lane(lane), is_size))
      expect exact[4] == wanted and (exact[3] == wanted - 1 or exact[0] == wanted)
      for lane in 0..lanes { expect drawn[lane] == exact[lane] or has_lane(doubts, lane) }
    }
  }
}

fn first_draw(site: Site, dice: Dice, is_size: Bool) -> Int {
  stream = Stream.new(site, long_run, dice)
  if is_size { stream.size(0) } else { stream.lifetime(0) }
}

test "a time that's a close call is right or doubtful, and nothing is wrongly put before it" {
  var straddled = 0
  for seed in 0..2000 {
    var rng = random.new(seed)
    site = random_site(edit rng)
    (shape, count) = (Shape.new(site, long_run), site.allocations.low)
    wanted = Stream.new(site, long_run, Dice.new(seed)).time(rng.below(count))
    index = Int(
      first_where(u64(count - 1), index => time_of(site, Int(index), u64.max_value()) >= wanted)
    )
    rolls = close_calls(bits => time_of(site, index, bits) >= wanted)
    streams = Streams.new(shape, DiceRow.by(lane => rigged([1, index], rolls[lane])), lanes)
    (times, doubts) = streams.times(shape, [index; lanes])
    for lane, bits in rolls {
      expect times[lane] == time_of(site, index, bits) or has_lane(doubts, lane)
    }

    expect streams.surely_before(shape, 0, wanted) <= index
    straddled += Int(time_of(site, index, rolls[3]) < wanted)
  }

  expect straddled > 1000
}

fn time_of(site: Site, index: Small, bits: u64) -> Int {
  Stream.new(site, long_run, rigged([1, index], bits)).time(index)
}
