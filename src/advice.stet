// Recommends a budget for each policy, and the best policy, and finds the bugs that fall short.
import json { Json }
import ./pool { Budget }
import ./study { BugRow, PolicyRow }
import ./timing { Timing }

// The share of the counted fleets that have to be on time.
pub type Goal = Int where 1 <= it <= 100

// One of the plan's policies, and its row for each budget that was tried, in any order.
pub data Tried { policy: Str, rows: [PolicyRow] }

pub data Advice { policy: Text, smallest: Budget?, larger_that_fail: List<Budget> }

pub Advice is Json { writes_null = true }

spec fn is_good(row: PolicyRow, goal: Int) -> Bool {
  timing = row.timing.value
  timing.counted >= 1 and 100 * timing.on_time / timing.counted >= goal
}

fn meets(row: PolicyRow, goal: Goal) -> Bool {
  claim result == is_good(row, goal)

  // A budget that was never on time isn't recommended, however low the goal.
  claim if result { row.timing.value.on_time > 0 }

  timing = row.timing.value
  timing.counted > 0 and 100 * timing.on_time >= goal * timing.counted
}

// A budget's slots, and then its samples.
type Cost = (Budget, Int)

// Returns the least cost at which the policy meets the goal.
fn Tried.least_cost(self, goal: Goal) -> Cost? {
  claim if result is some(cost) { @is_good_at(cost, goal) }
  claim every row in @rows {
    if is_good(row, goal) { result is some(cost) and cost <= (row.slots, row.sampled) }
  }

  @rows.filter(row => meets(row, goal)).map(row => (row.slots, row.sampled)).min()
}

spec fn Tried.is_good_at(self, cost: Cost, goal: Int) -> Bool {
  any row in @rows { is_good(row, goal) and (row.slots, row.sampled) == cost }
}

pub fn Tried.advice(self, goal: Goal) -> Advice {
  claim result.policy == @policy

  // The budget meets the goal, and no smaller one does. If any does, it isn't none.
  claim if result.smallest is some(least) {
    any row in @rows { is_good(row, goal) and row.slots == least }
  }

  claim every row in @rows {
    if is_good(row, goal) { result.smallest is some(least) and least <= row.slots }
  }

  claim result.larger_that_fail.is_sorted()
  claim every slots: Budget {
    result.larger_that_fail.has(slots)
      == (result.smallest is some(least)
        and slots > least
        and any row in @rows { row.slots == slots and not is_good(row, goal) })
  }

  (smallest, _) = @least_cost(goal)
    else return Advice { policy: @policy, smallest: none, larger_that_fail: [] }

  failures = @rows.filter(row => row.slots > smallest and not meets(row, goal))
  Advice { policy: @policy, smallest, larger_that_fail: failures.map(row => row.slots).sorted() }
}

// Returns the number of the policy that meets the goal at the least cost. A tie goes to the
// earlier.
pub fn best(policies: [Tried], goal: Goal) -> Size? {
  claim match result {
    some(number) => number < policies.size and any cost: Cost {
      policies[number].is_good_at(cost, goal) and is_unbeaten((cost, number), policies, goal)
    }
    none => is_unbeaten(none, policies, goal)
  }

  var leader: (Cost, Size)? = none
  for number, tried in policies {
    invariant if leader is some((least, first)) {
      first < number and policies[first].is_good_at(least, goal)
    }

    invariant is_unbeaten(leader, policies[..number], goal)

    cost = tried.least_cost(goal) else continue
    if leader is not some((least, _)) or cost < least { leader = (cost, number) }
  }

  (_, number) = try leader
  number
}

// No row that meets the goal comes before the leader. With no leader, no row meets it.
spec fn is_unbeaten(leader: (Cost, Size)?, policies: [Tried], goal: Int) -> Bool {
  every number, tried in policies {
    every row in tried.rows {
      if is_good(row, goal) {
        leader is some(own) and own <= ((row.slots, row.sampled), number)
      }
    }
  }
}

// A row can meet the goal though a rare bug doesn't, since most of its fleets never had that bug.
pub fn shortfalls(bugs: [BugRow], goal: Goal) -> List<BugRow> {
  claim result == bugs.filter(bug => is_short(bug.timing.value, goal))

  // A bug that occurred and was never on time is named, however rare it is.
  claim every bug in bugs {
    if bug.timing.value.counted > 0 and bug.timing.value.on_time == 0 { result.has(bug) }
  }

  bugs.filter(bug => 100 * bug.timing.value.on_time < goal * bug.timing.value.counted)
}

spec fn is_short(timing: Timing, goal: Int) -> Bool {
  timing.counted >= 1 and 100 * timing.on_time / timing.counted < goal
}
