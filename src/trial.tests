import sim
import tasks
import ./dice { Dice }
import ./fixtures { always_buggy, eager, hog_after }
import ./samplers { Samplers }
import ./squad { Model }
import ./window { Openings }

type Slip = nothing_wrong | skips_a_window | stops_early

// Runs a trial as a group does, but for a slip in its third window.
fn run_with(slip: Slip, unseen_boost: Int) -> Outcomes {
  policy = Policy { ..eager, slots: 4, sampling: :one_in(2), unseen_boost }
  model = Model.new(always_buggy, 4096)
  squad = Squad.new(model, Dice.new(1), 0)
  samplers = [Samplers.new(policy.sampling, unseen_boost, always_buggy.sites[0])]
  edges = [policy.edge]
  var schedule = Schedule.new(squad, samplers, 8)
  var trial = Trial.new(squad, policy, edges, hog_after)
  var windows = 0
  while schedule.next_window(Openings { boosted: [0; lanes], others: [0; lanes] }) {
    windows += 1
    if windows == 3 and slip is :skips_a_window { continue }
    trial.play(edit schedule)
    if windows == 3 and slip is :stops_early { break }
  }

  trial.finish(schedule.refusals(), schedule.gaps())[0].bugs[0]
}

test "occurrences that a trial overlooks stop the program, and aren't taken for misses" {
  sim.allow_panics(1)
  (slip, boost) = (each(Slip.skips_a_window, :stops_early), each(1, 2))
  expect run_with(:nothing_wrong, boost).planted == 100 * lanes
  expect tasks.isolated(() => run_with(slip, boost).planted) fails tasks.StopReport { .. }
}
