import ./rows { Small }

// A second with 10,000 samples, and a burst of a million more in the middle of it.
const periods = [Period { start: 0, span: 1_000_000 }, Period { start: 500_000, span: 0 }]

fn end_from(start: Small, seen_opening: Small = 0, lane: Lane = 0) -> Small {
  var forecast = Forecast.new(periods)
  forecast.add(0, 0, 9000.0, 1000.0)
  forecast.add(1, 0, 1e6, 0.0)
  openings = Openings { seen: [seen_opening; lanes], unseen: [0; lanes] }
  forecast.ends([start; lanes], [1_000_000; lanes], openings, 100.0)[lane]
}

test "a window has about as many samples as it should" {
  expect 9600 < end_from(0) <= 10_000
  expect 609_600 < end_from(600_000) <= 610_000
}

test "samples that can't have a slot don't count" {
  expect 96_000 < end_from(0, seen_opening: 900_000) <= 100_000
}

test "a window stops short of a burst, which then has one to itself" {
  expect 499_900 < end_from(499_000) <= 500_000
  expect end_from(500_000) == 500_001
}

test "a quiet lane goes to its limit, and a finished one stays there" {
  expect end_from(0, lane: 1) == 1_000_000
  expect end_from(each(999_999, 1_000_000)) == 1_000_000
}
