import ./fixtures { off_by_one, site_of, workload_of }
import ./ranges { Times }
import ./workload { Bug, Site }

const site = Site { ..site_of(10), copies: 2, bugs: [Bug { ..off_by_one, one_in: 5 }] }
const early = Site { ..site, copies: 1, during: Times { low: 5, high: 20 } }
const app = workload_of([site, early, site], micros: 100, devices: 11)

test "sites that allocate at the same times share a period, and each has its own bugs" {
  model = Model.new(app, 4096)
  expect model.periods == [Period { start: 0, span: 100 }, Period { start: 5, span: 15 }]
  expect model.sites.map(own => (own.period, own.first_bug)) == [(0, 0), (1, 1), (0, 2)]
}

test "the last squad's spare lanes have no allocations and no bugs" {
  model = Model.new(app, 4096)
  squad = Squad.new(model, Dice.new(1), 8)
  expect squad.devices == 3 and squad.callers.map(caller => caller.site) == [0, 0, 1, 2, 2]
  expect squad.callers.all(caller => caller.streams.count == [10, 10, 10, 0, 0, 0, 0, 0])
  expect squad.planted[0] == [4, 4, 4, 0, 0, 0, 0, 0] and squad.planted[1][0] == 2
}
