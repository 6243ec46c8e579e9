// How soon many fleets caught one bug, or all of their bugs, under one policy.
import json { Json }
import ./outcomes { Total }
import ./pool { Micros }
import ./report { BugReport, all_found_by }

// Each fleet that's counted has a time, or else is one of the misses, whose time is "never".
pub data FleetTimes { times: List<Micros> = [], misses: Total = 0 }

// A time is none if it's "never", or if no fleet was counted.
pub data Timing { counted: Total, on_time: Total, median_us: Micros?, p90_us: Micros? }

pub Timing is Json { writes_null = true }

// Adds one fleet's time for these bugs, which is the latest among those that occurred in it.
pub fn FleetTimes.add(edit self, bugs: [BugReport]) {
  spec is_counted = any bug in bugs { bug.planted > 0 }
  claim @misses == old @misses + Int(is_miss(bugs))
  claim if is_counted and not is_miss(bugs) {
    @times.last() is some(time) and @times == old @times + [time] and is_latest(time, bugs)
  } else {
    @times == old @times
  }

  occurred = bugs.filter(bug => bug.planted > 0)
  if occurred.any(bug => bug.caught == 0) {
    @misses += 1
  } else if not occurred.is_empty() {
    @times.push(all_found_by(occurred) else panic("a bug that was caught has a first catch"))
  }
}

pub spec fn is_miss(bugs: [BugReport]) -> Bool {
  any bug in bugs { bug.planted > 0 and bug.caught == 0 }
}

spec fn is_latest(time: Int, bugs: [BugReport]) -> Bool {
  (any bug in bugs {
    bug.planted > 0 and bug.first_catch_us is some(own) and own == time
  })
    and every bug in bugs {
      if bug.planted > 0 and bug.first_catch_us is some(own) { own <= time }
    }
}

pub fn FleetTimes.timing(self, deadline: Micros?) -> Timing {
  claim result.counted == @times.size + @misses
  claim result.on_time
    == if deadline is some(last) { @times.count(time => time <= last) } else { @times.size }
  claim has_rank(result.median_us, @times, (result.counted + 1) / 2)
  claim has_rank(result.p90_us, @times, (9 * result.counted + 9) / 10)
  claim result.shows(@misses)

  counted = @times.size + @misses
  Timing {
    counted,
    on_time: @times.count(time => deadline is not some(last) or time <= last),
    median_us: at_rank(@times, counted.ceil_div(2)),
    p90_us: at_rank(@times, (9 * counted).ceil_div(10)),
  }
}

// No figure hides the misses.
pub spec fn Timing.shows(self, misses: Int) -> Bool {
  @on_time + misses <= @counted
    and (2 * misses <= @counted or @median_us is none)
    and (10 * misses <= @counted or @p90_us is none)
}

// Ranks count from 1. The misses come after all the times, so their ranks give none.
fn at_rank(times: [Micros], rank: Total) -> Micros? {
  claim has_rank(result, times, rank)

  times.sorted().get(rank - 1)
}

spec fn has_rank(found: Micros?, times: [Micros], rank: Int) -> Bool {
  time = found else return rank < 1 or rank > times.size
  times.count(other => other < time) < rank <= times.count(other => other <= time)
}
