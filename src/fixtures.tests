// The plain parts that tests build their plans from. A test changes just the settings that it's
// about, as in `Policy { ..eager, slots: 4 }`. worlds.tests has random ones.
import ./policy { Policy }
import ./pool { Micros }
import ./ranges { Amount, Amounts, Time, Times }
import ./workload { Access, Bug, Count, Site, Workload }

pub fn exactly(amount: Amount) -> Amounts { Amounts { low: amount, high: amount } }

pub fn at(time: Micros) -> Times { Times { low: time, high: time } }

// The hog threshold for tests that have no plan. The random worlds have lifetimes on both sides.
pub const hog_after: Micros = 20

// It samples every allocation, and can reuse its slot as soon as that's freed.
pub const eager = Policy {
  name: "eager",
  slots: 1,
  quarantine: Time { micros: 0 },
  sampling: :one_in(1),
}

// A bug that occurs in every allocation.
pub fn bug_of(access: Access) -> Bug { Bug { name: "bug", one_in: 1, access } }

pub const off_by_one = bug_of(:overflow(exactly(1)))

// A site with no bugs, whose small, short-lived blocks are spread over the whole run.
pub fn site_of(allocations: Amount) -> Site {
  Site {
    name: "site",
    allocations: exactly(allocations),
    during: none,
    size: exactly(8),
    lifetime: at(1),
  }
}

pub const plain_site = site_of(1)

pub fn workload_of(sites: [Site], micros: Micros, devices: Count = 1) -> Workload {
  Workload { name: "app", devices, duration: Time { micros }, sites }
}

// Each of a device's 100 allocations overflows.
pub const always_buggy = workload_of(
  [
    Site {
      ..site_of(100),
      size: exactly(16),
      lifetime: Times { low: 1, high: 100 },
      bugs: [off_by_one],
    },
  ],
  micros: 1000,
  devices: 8,
)
