import sim
import tasks
import ./dice { Dice }
import ./fixtures { always_buggy }
import ./squad { Model }

test "the gaps have every occurrence that wasn't a sample, or whose sample was void" {
  model = Model.new(always_buggy, 4096)
  squad = Squad.new(model, Dice.new(1), 0)
  var gaps = Gaps.new(squad)
  for index in [0, 4, 5, 9] {
    gaps.add_sample(0, 0, index)
    gaps.hold_sample(0, 1, index)
    gaps.hold_sample(0, 2, index)
  }

  gaps.end_boost(0, 1, 4)
  gaps.add_sample(0, 1, 5)
  gaps.end_window()
  for lane in 0..4 { gaps.close(0, lane, 100) }
  expect gaps.occurrences == [[96, 97, 96, 100, 0, 0, 0, 0]]
}

test "a sample that's found twice, or out of order, stops the program" {
  sim.allow_panics(1)
  second = each(3, 4)
  expect tasks.isolated(() => {
    model = Model.new(always_buggy, 4096)
    squad = Squad.new(model, Dice.new(1), 0)
    var gaps = Gaps.new(squad)
    for index in [4, second] { gaps.add_sample(0, 0, index) }
  }) fails tasks.StopReport { .. }
}
