// Recommends a budget for each policy, and the best policy, and finds the bugs that fall short.
import json { Json }
import ./pool { Budget }
import ./study { BugRow, PolicyRow }
import ./timing { Timing }

// The share of the counted fleets that have to be on time.
pub type Goal = Int where 1 <= it <= 100

// One of the plan's policies, and its row for each budget that was tried, in any order.
pub data Tried { policy: Str, rows: [PolicyRow] }

pub data Advice { policy: Text, smallest: Budget?, larger_that_fail: List<Budget> }

pub Advice is Json { writes_null = true }

spec fn is_good(row: PolicyRow, goal: Int) -> Bool {
  timing = row.timing.value
  timing.counted >= 1 and 100 * timing.on_time / timing.counted >= goal
}

fn meets(row: PolicyRow, goal: Goal) -> Bool {
  claim result == is_good(row, goal)

  // A budget that was never on time isn't recommended, however low the goal.
  claim if result { row.timing.value.on_time > 0 }

  row.timing.value.counted > 0 and not falls_short(row.timing.value, goal)
}

// Whether too few of the counted fleets were on time. That's false if none was counted.
fn falls_short(timing: Timing, goal: Goal) -> Bool { 100 * timing.on_time < goal * timing.counted }

// A budget's slots, and then its samples.
type Cost = (Budget, Int)

fn cost_of(row: PolicyRow) -> Cost { (row.slots, row.sampled) }

// Returns the number of the row that meets the goal at the least cost.
fn Tried.cheapest_row(self, goal: Goal) -> Size? {
  claim if result is some(number) { number < @rows.size and is_good(@rows[number], goal) }
  claim every row in @rows {
    if is_good(row, goal) {
      result is some(number)
        and (@rows[number].slots, @rows[number].sampled) <= (row.slots, row.sampled)
    }
  }

  List
    .filled_by(@rows.size, number => Size(number))
    .filter(number => meets(@rows[number], goal))
    .min_by(number => cost_of(@rows[number]))
}

pub fn Tried.advice(self, goal: Goal) -> Advice {
  claim result.policy == @policy

  // The budget meets the goal, and no smaller one does. If any does, it isn't none.
  claim if result.smallest is some(least) {
    any row in @rows { is_good(row, goal) and row.slots == least }
  }

  claim every row in @rows {
    if is_good(row, goal) { result.smallest is some(least) and least <= row.slots }
  }

  claim result.larger_that_fail.is_sorted()
  claim every slots: Budget {
    result.larger_that_fail.has(slots)
      == (result.smallest is some(least)
        and slots > least
        and any row in @rows { row.slots == slots and not is_good(row, goal) })
  }

  cheapest = @cheapest_row(goal)
    else return Advice { policy: @policy, smallest: none, larger_that_fail: [] }

  smallest = @rows[cheapest].slots
  failures = @rows.filter(row => row.slots > smallest and not meets(row, goal))
  Advice { policy: @policy, smallest, larger_that_fail: failures.map(row => row.slots).sorted() }
}

// The number of a policy, and of one of its rows.
pub data Winner { policy: Size, row: Size }

// Finds the row that meets the goal at the least cost. A tie goes to the earlier policy.
pub fn best(policies: [Tried], goal: Goal) -> Winner? {
  claim is_best(result, policies, goal)

  var leader: Winner? = none
  for policy, tried in policies {
    invariant is_best(leader, policies[..policy], goal)

    row = tried.cheapest_row(goal) else continue
    if leader is not some(rival)
        or cost_of(tried.rows[row]) < cost_of(policies[rival.policy].rows[rival.row]) {
      leader = Winner { policy, row }
    }
  }

  leader
}

spec fn is_best(found: Winner?, policies: [Tried], goal: Int) -> Bool {
  winner = found else return is_unbeaten(none, policies, goal)
  policies.get(winner.policy)?.rows.get(winner.row) is some(row)
    and is_good(row, goal)
    and is_unbeaten(((row.slots, row.sampled), winner.policy), policies, goal)
}

// No row that meets the goal comes before the leader. With no leader, no row meets it.
spec fn is_unbeaten(leader: (Cost, Size)?, policies: [Tried], goal: Int) -> Bool {
  every number, tried in policies {
    every row in tried.rows {
      if is_good(row, goal) {
        leader is some(own) and own <= ((row.slots, row.sampled), number)
      }
    }
  }
}

// A row can meet the goal though a rare bug doesn't, since most of its fleets never had that bug.
pub fn shortfalls(bugs: [BugRow], goal: Goal) -> List<BugRow> {
  claim result == bugs.filter(bug => is_short(bug.timing.value, goal))

  // A bug that occurred and was never on time is named, however rare it is.
  claim every bug in bugs {
    if bug.timing.value.counted > 0 and bug.timing.value.on_time == 0 { result.has(bug) }
  }

  bugs.filter(bug => falls_short(bug.timing.value, goal))
}

spec fn is_short(timing: Timing, goal: Int) -> Bool {
  timing.counted >= 1 and 100 * timing.on_time / timing.counted < goal
}
