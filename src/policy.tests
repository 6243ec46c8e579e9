import ./fixtures { plain_site, site_of }
import ./ranges { Amounts }

fn stream_of(site: read Site) -> Stream { Stream.new(site, Time { micros: 1000 }, Dice.new(1)) }

fn samples(sampling: Sampling, site: Site, boost: Positive = 1) -> List<Int> {
  stream = stream_of(site)
  sampler = Sampler.new(sampling, boost, site)
  var found = List<Int>(), index = sampler.next(stream, 0, Dice.new(2))
  while index < stream.count {
    found.push(index)
    index = sampler.next(stream, index + 1, Dice.new(2))
  }

  found
}

// A count of rare events is almost always within four standard deviations of its mean.
fn is_about(count: Int, mean: F64) -> Bool { (F64(count) - mean).abs() <= 4.0 * mean.sqrt() }

const block_bytes = plain_site.size.low

test "a chance of 1 or more samples everything" {
  sampling = each(Sampling.one_in(1), Sampling.per_bytes(block_bytes), Sampling.per_bytes(1))
  expect samples(sampling, site_of(5)) == [0, 1, 2, 3, 4]
}

test "one in n are sampled" {
  n = each(2, 10, 5000, 1_000_000_000_000)
  expect is_about(samples(:one_in(n), site_of(10_000 * n)).size, 10_000.0)
}

test "a sample doesn't change the chance of the allocations after it" {
  found = samples(:one_in(4), site_of(40_000))
  sampled = Set.of(found)
  distance = each(1, 2, 4)
  expect is_about(found.count(index => sampled.has(index + distance)), 2500.0)
}

test "by bytes, each block's chance is in proportion to its size" {
  site = Site { ..site_of(400_000), size: Amounts { low: 1, high: 4 } }
  stream = stream_of(site)
  found = samples(:per_bytes(100), site)
  for size in 1..=4 {
    expect is_about(found.count(index => stream.size(index) == size), 1000.0 * F64(size))
  }
}

test "a boost multiplies the chance, up to certainty" {
  sampling = each(Sampling.one_in(1000), Sampling.per_bytes(1000 * block_bytes))
  expect is_about(samples(sampling, site_of(100_000), boost: 50).size, 5000.0)
  expect samples(sampling, site_of(100), boost: each(1000, 1 << 60)).size == 100
}

test "the rarest sampling, and a site that never allocates, give no samples" {
  expect samples(:one_in(1 << 60), site_of(1000)).is_empty()
  expect samples(:one_in(1), site_of(0)).is_empty()
}

test "each choice of edge" {
  rights = List.filled_by(1000, n => Int(EdgeChoice.random.pick(0, Dice.new(n)) is :right))
  expect is_about(rights.sum(), 500.0)
  for guarded, edge in [Edge.right, :left, :right] {
    expect EdgeChoice.alternate.pick(guarded, Dice.new(0)) == edge
    expect EdgeChoice.left.pick(guarded, Dice.new(guarded)) == :left
    expect EdgeChoice.right.pick(guarded, Dice.new(guarded)) == :right
  }
}

test "the quick test for no more candidates is never wrong, and usually knows" {
  sampler = Sampler.new(:one_in(each(1, 2, 1000, 1 << 60)), 1, site_of(0))
  var known = 0
  for seed in 0..2000 {
    (count, dice) = (seed % 50, Dice.new(seed))
    if not sampler.surely_has_none(0, count, dice) { continue }
    expect sampler.candidate(0, count, dice) == count
    known += 1
  }

  expect known > 1900 or sampler.top_chance >= 0.5
}
