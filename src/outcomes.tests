import sim
import tasks
import ./pool { Pool }

fn device_that_catches_at(times: [Micros]) -> Outcomes {
  :faults(fault) = Pool.new(4096, 1, 0).touch(0) else panic("the first page is a guard")
  var ledger = Ledger.new()
  for time in times { ledger.record_catch(fault, time) }
  ledger.record_misses(:no_slot, 3)
  ledger.close(times.size + 3)
}

test "a fleet's first catch is the earliest on any device, and each device counts once" {
  var fleet = Outcomes.new()
  fleet.add(device_that_catches_at([]))
  expect fleet.first_catch is none

  fleet.add(device_that_catches_at([7, 9]))
  fleet.add(device_that_catches_at([5]))
  fleet.add(device_that_catches_at([]))
  expect fleet.first_catch == 5 and fleet.devices == 2
  expect fleet.caught() == 3 and fleet.missed_as(:no_slot) == 12 and fleet.planted == 15
}

test "every reason for a miss is kept apart" {
  var ledger = Ledger.new()
  for reason in Miss.all { ledger.record_misses(reason, 1 << Int(reason)) }
  outcomes = ledger.close(127)
  expect Miss.all.all(reason => outcomes.missed_as(reason) == 1 << Int(reason))
}

test "a verdict that's lost or given twice stops the program" {
  sim.allow_panics(1)
  var ledger = Ledger.new()
  ledger.record_misses(:not_sampled, each(1, 3))
  expect tasks.isolated(() => ledger.close(2).planted) fails tasks.StopReport { .. }
}
