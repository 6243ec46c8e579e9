import random
import sim
import tasks
import ./fixtures { at, eager, site_of, workload_of }
import ./policy { Policy }
import ./ranges { Time }
import ./tally { Hogs }
import ./workload { Site }

// A site whose blocks are allocated at the start, and outlive any run.
fn lasting_site(blocks: Int) -> Site {
  Site { ..site_of(blocks), during: at(0), lifetime: at(1 << 60) }
}

fn report_on(workloads: List<Workload>, slots: Int) -> PolicyReport {
  Report.of(Plan { workloads, policies: [Policy { ..eager, slots }] }).policies[0]
}

test "nine sites that each hog one of nine slots hold all of the budget's time, and no more" {
  sites = List.filled(9, lasting_site(1))
  app = workload_of(sites, 1h.micros())
  expect report_on([app], 9).hogged_share == 1.0
}

test "hogs that fill every slot have all of the budget's time, in a fleet of any shape" (
  seed: Int,
) {
  var rng = random.new(seed)
  slots = rng.between(1, [4, 30, 300][rng.below(3)])
  workloads = List.filled_by(rng.between(1, 3), number => {
    blocks = if rng.chance(0.5) { slots } else { rng.between(1, slots) }
    Workload {
      name: "app {number}",
      devices: rng.between(1, 9),
      duration: Time { micros: rng.between(1, 1 << [10, 40, 60][rng.below(3)]) },
      sites: List.filled(slots / blocks + 1, lasting_site(blocks)),
    }
  })

  report = report_on(workloads, slots)
  expect 1.0 - 1e-12 < report.hogged_share <= 1.0
  for hog in report.hogs {
    expect 0.0 < hog.hogged_share <= 1.0 and 0.0 < hog.mean_slots <= F64(slots)
  }
}

test "hogs that held more than all of the budget's time stop the program" {
  sim.allow_panics(1)
  sites = List.filled(2, lasting_site(1))
  app = workload_of(sites, micros: 10, devices: 3)
  var totals = Totals.new(app, Policy { ..eager, slots: 2 }.limits(4096))
  totals.hogs[0] = Hogs { blocks: 3, slot_micros: 30 }
  totals.hogs[1] = Hogs { blocks: 3, slot_micros: 31 }
  expect tasks.isolated(() => {
    var report = PolicyReport { name: "eager", slots: 2 }
    report.add(app, totals, device_micros(app))
  }) fails tasks.StopReport { .. }
}
