import ./policy { Policy }
import ./ranges { Amounts, Time, Times }
import ./workload { Site }

// A site whose blocks are allocated at the start, and outlive any run.
fn lasting_site(blocks: Int) -> Site {
  Site {
    name: "site",
    allocations: Amounts { low: blocks, high: blocks },
    during: Times { low: 0, high: 0 },
    size: Amounts { low: 8, high: 8 },
    lifetime: Times { low: 1 << 60, high: 1 << 60 },
  }
}

fn report_on(workloads: List<Workload>, slots: Int) -> PolicyReport {
  policy = Policy { name: "eager", slots, quarantine: Time { micros: 0 }, sampling: :one_in(1) }
  Report.of(Plan { workloads, policies: [policy] }).policies[0]
}

test "nine sites that each hog one of nine slots hold all of the budget's time, and no more" {
  sites = List.filled(9, lasting_site(1))
  app = Workload { name: "app", devices: 1, duration: Time { micros: 1h.micros() }, sites }
  expect report_on([app], 9).hogged_share == 1.0
}
