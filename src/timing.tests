fn bug(planted: Int, first_catch_us: Micros?) -> BugReport {
  caught = Int(first_catch_us is not none)
  BugReport {
    workload: "app",
    site: "site",
    name: "bug",
    planted,
    caught,
    at_guard: caught,
    in_freed_slot: 0,
    missed: planted - caught,
    misses: Map(),
    devices_that_caught: caught,
    first_catch_us,
    device_hours_per_catch: none,
  }
}

test "a fleet's time is the latest among the bugs that occurred in it" {
  var fleets = FleetTimes {}
  fleets.add([bug(1, 70), bug(0, none), bug(3, 20)])
  fleets.add([bug(1, 5), bug(1, none)])
  fleets.add([bug(0, none)])
  fleets.add([])
  fleets.add([bug(1, 0)])
  expect fleets == FleetTimes { times: [70, 0], misses: 1 }
}

fn median_and_90th(times: List<Micros>, misses: Total) -> (Micros?, Micros?) {
  timing = FleetTimes { times, misses }.timing(deadline: 0)
  (timing.median_us, timing.p90_us)
}

test median_and_90th {
  [], 0                          => (none, none)
  [], 2                          => (none, none)
  [7], 0                         => (7, 7)
  [7], 1                         => (7, none)
  [7], 2                         => (none, none)
  [9, 3], 0                      => (3, 9)
  [5, 9, 5], 0                   => (5, 9)
  [9, 8, 7, 6, 5, 4, 3, 2, 1], 1 => (5, 9)
  [9, 8, 7, 6, 5, 4, 3, 2, 1], 2 => (6, none)
}

test "a catch at the deadline is on time, and a miss is late even with no deadline" {
  fleets = FleetTimes { times: [11, 10, 1 << 60, 0], misses: 3 }
  deadlines: List<Micros?> = [0, 9, 10, 11, 1 << 60, none]
  expect deadlines.map(deadline => fleets.timing(deadline).on_time) == [1, 1, 2, 3, 4, 4]
  expect deadlines.all(deadline => fleets.timing(deadline).counted == 7)
}
