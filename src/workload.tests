import random
import ./fixtures { at, bug_of, exactly, off_by_one, plain_site, site_of }

const second = Time { micros: 1_000_000 }

test "allocations come in order, within their site's time" (count: u8, during: Times, seed: Int) {
  site = Site { ..site_of(count), during }
  stream = Stream.new(site, Time { micros: 1 << 60 }, Dice.new(seed))
  times = List.filled_by(count, index => stream.time(index))
  expect times.is_sorted()
  expect times.all(time => time == during.low or during.low < time < during.high)
}

test "allocations are spread over the whole run" {
  count = each(1000, 1_000_000_000, 1 << 40, 1 << 60)
  site = site_of(count)
  stream = Stream.new(site, second, Dice.new(1))
  expect stream.time(0) < 1000 and 999_000 <= stream.time(count - 1) < 1_000_000
  expect 499_999 <= stream.time(count / 2) < 501_000
}

test "each allocation is in its own share of the time, for numbers of any size" (seed: Int) {
  var rng = random.new(seed)
  for _ in 0..20 {
    count = rng.between(1, 1 << rng.between(0, 60))
    span = rng.between(1, 1 << rng.between(0, 60))
    site = site_of(count)
    stream = Stream.new(site, Time { micros: span }, Dice.new(seed))
    for index in [0, rng.below(count), count - 1] {
      (from, to) = (i128(span) * index / count, i128(span) * (index + 1) / count)

      // Rounding may make it a microsecond early, but never puts it outside the site's time.
      expect max(from - 1, 0) <= stream.time(index) <= min(to, span - 1)
    }
  }
}

test "a bug occurs once in each run of allocations" (seed: Int) {
  site = Site { ..site_of(70), bugs: [Bug { ..off_by_one, one_in: 7 }] }
  stream = Stream.new(site, second, Dice.new(seed))
  var found = 0
  for index in 0..70 {
    expect stream.occurrences_before(0, index) == found
    if stream.occurrence(0, index) is not none { found += 1 }
    if index % 7 == 6 { expect found == index / 7 + 1 }
  }
}

test "an access of 1 is to the byte next to the block" {
  bugs = [off_by_one, bug_of(:underflow(exactly(1))), bug_of(:use_after_free(at(5)))]
  site = Site { ..plain_site, size: exactly(24), bugs }
  stream = Stream.new(site, second, Dice.new(1))
  expect stream.occurrence(0, 0) == :stray(24)
  expect stream.occurrence(1, 0) == :stray(-1)
  expect stream.occurrence(2, 0) == :late(5)
}
