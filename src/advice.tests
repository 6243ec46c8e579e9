import format { Flat }

fn row(slots: Budget, on_time: Int, counted: Int = 10, sampled: Int = 0) -> PolicyRow {
  PolicyRow {
    name: "plain@{slots}",
    slots,
    timing: Flat(Timing { counted, on_time, median_us: none, p90_us: none }),
    caught: 0,
    missed: 0,
    sampled,
    guarded: 0,
    no_slot: 0,
    hogged_share: 0.0,
    bugs: [],
  }
}

fn is_met(on_time: Int, counted: Int, goal: Goal) -> Bool { meets(row(1, on_time, counted), goal) }

test is_met {
  9, 10, 90         => true
  8999, 10_000, 90  => false
  2, 3, 66          => true
  2, 3, 67          => false
  9999, 10_000, 100 => false
  1, 1, 100         => true
  0, 0, 1           => false
}

test "the smallest budget that meets the goal comes with the larger ones that fail" {
  rows = [row(64, 0), row(4, 10), row(1, 8), row(8, 8), row(2, 9), row(16, 9)]
  tried = Tried { policy: "plain", rows }
  expect tried.advice(80) == Advice { policy: "plain", smallest: 1, larger_that_fail: [64] }
  expect tried.advice(90) == Advice { policy: "plain", smallest: 2, larger_that_fail: [8, 64] }
  expect tried.advice(91) == Advice { policy: "plain", smallest: 4, larger_that_fail: [8, 16, 64] }
}

test "if no budget meets the goal, none is listed as larger" {
  rows = [row(4, 8), row(8, 0, counted: 0)]
  expect Tried { policy: "plain", rows }.advice(90)
    == Advice { policy: "plain", smallest: none, larger_that_fail: [] }
}

fn better_of(first: [PolicyRow], second: [PolicyRow]) -> Winner? {
  best([Tried { policy: "z", rows: first }, Tried { policy: "a", rows: second }], 90)
}

test "the best policy has the fewest slots, then the fewest samples there, then comes first" {
  expect better_of([row(2, 8), row(8, 10)], [row(8, 0), row(4, 9, sampled: 99)])
    == Winner { policy: 1, row: 1 }
  expect better_of(
    [row(8, 9), row(4, 10, sampled: 6)],
    [row(8, 9, sampled: 9), row(4, 9, sampled: 5)],
  ) == Winner { policy: 1, row: 1 }
  expect better_of([row(4, 9)], [row(4, 10)]) == Winner { policy: 0, row: 0 }
  expect better_of([row(4, 8)], [row(4, 0, counted: 0)]) is none
}
