// A second with 10,000 samples in one lane, and a burst of a million more in the middle of it.
const periods = [Period { start: 0, span: 1_000_000 }, Period { start: 500_000, span: 0 }]

fn end_from(start: Small, opening: Small = 0) -> Small {
  var forecast = Forecast.new(periods)
  forecast.add(0, [100, 91_000, 0, 0, 0, 0, 0, 0], 1.0)
  forecast.end_boost(0, 1, 90_000, 1.0, 0.1)
  forecast.add(1, [1_000_000; lanes], 1.0)
  forecast.end(start, 1_000_000, Openings { boosted: [0; lanes], others: [opening; lanes] }, 100.0)
}

test "a window's busiest lane has about as many samples as it should" {
  expect 9600 < end_from(0) <= 10_000
  expect 609_600 < end_from(600_000) <= 610_000
}

test "samples that can't have a slot don't count" {
  expect 96_000 < end_from(0, opening: 900_000) <= 100_000
}

test "a window stops short of a burst, which then has one to itself" {
  expect 499_900 < end_from(499_000) <= 500_000
  expect end_from(500_000) == 500_001
}

test "a window that isn't crowded goes to its limit" {
  expect end_from(each(995_000, 999_999)) == 1_000_000
}
