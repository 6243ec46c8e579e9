// The allocations of one call site on eight devices. A lane that isn't doubtful gives exactly what
// a Stream does.
import ./dice { Dice, DiceRow, Odds }
import ./estimate { Rounder }
import ./ranges { Amount, Time, Times }
import ./rows { Lane, Mask, Row, Small, has_lane, lanes, lanes_where, whole_part }
import ./workload { Shares, Site, Stream, Workload }

// Whether floats are precise enough for a workload's times and counts. It may run for eight years.
pub fn fits_in_rows(workload: Workload) -> Bool {
  workload.duration.micros < 1 << 48 and workload.sites.all(site => site.allocations.high < 1 << 48)
}

// As a share of a number, more than the few roundings in any formula here can add up to.
const rounding = 1.0 / F64(1 << 49)

// A site, with its ranges worked out as floats.
pub type Shape {
  pub readonly site: read Site,
  pub readonly end: Small,  // of the run
  pub readonly start: Small,
  pub readonly span: Small,
  time: Rounder,
  per_micro: F64,  // as a share of the span
  size: Spread,
  lifetime: Spread,
  odds: List<Odds>,  // for each bug
}
  claim @odds.size == @site.bugs.size
  claim every bug, odds in @odds { odds.limit == @site.bugs[bug].one_in }

pub fn Shape.new(site: read Site, duration: Time) -> Shape {
  claim identical(result.site, site) and result.end == duration.micros

  during = site.during else Times { low: 0, high: duration.micros }
  span = during.high - during.low
  Shape {
    site,
    end: duration.micros,
    start: during.low,
    span,
    time: Rounder.new(during.low, F64(span), F64(span) * rounding),
    per_micro: 1.0 / F64(max(span, 1)),
    size: Spread.new(site.size.low, site.size.high),
    lifetime: Spread.new(site.lifetime.low, site.lifetime.high),
    odds: site.bugs.map(bug => Odds.new(bug.one_in)),
  }
}

pub inline fn Shape.has_bugs(self) -> Bool { not @odds.is_empty() }

type Spread { values: F64, rounder: Rounder }

fn Spread.new(low: Amount, high: Amount) -> Spread {
  values = F64(high - low + 1)
  Spread { values, rounder: Rounder.new(low, values, values * rounding) }
}

inline fn Spread.draw(self, dice: DiceRow, indexes: Row) -> (Row, Mask) {
  var drawn: Row = [0; lanes], doubts = [false; lanes]
  for lane in 0..lanes {
    estimate = @rounder.product(dice.lane(lane).at(indexes[lane]).below_one(), @values)
    drawn[lane] = estimate.whole
    doubts[lane] = estimate.is_doubtful
  }

  (drawn, lanes_where(lane => doubts[lane]))
}

// A method that returns a row also returns its doubtful lanes, for which a Stream has to be asked.
pub type Streams {
  pub readonly count: Row,
  pub readonly share: [F64; lanes],  // of the site's time for each allocation, in microseconds
  times: DiceRow,
  sizes: DiceRow,
  lifetimes: DiceRow,
  dice: DiceRow,
}

// The lanes from `devices` on have no device, and so no allocations.
pub inline fn Streams.new(shape: Shape, dice: DiceRow, devices: Size) -> Streams {
  claim every lane in 0..lanes {
    identical(
      result.lane(shape, lane),
      Stream.new(shape.site, Time { micros: shape.end }, dice.lane(lane)),
    )
  }

  claim every lane in 0..lanes {
    result.count[lane] == if lane < devices { result.lane(shape, lane).count } else { 0 }
  }

  counts = dice.at(0)
  var count: Row = [0; lanes], share = [0.0; lanes]
  for lane in 0..devices {
    count[lane] = shape.site.allocations.draw(counts.lane(lane))
    shares = Shares.new(shape.span, max(count[lane], 1))
    share[lane] = F64(shares.width) * (F64(shares.scale) * F64(2).powi(-63))
  }

  Streams { count, share, times: dice.at(1), sizes: dice.at(2), lifetimes: dice.at(3), dice }
}

pub fn Streams.lane(self, shape: Shape, lane: Lane) -> Stream {
  Stream.new(shape.site, Time { micros: shape.end }, @dice.lane(lane))
}

// Returns one device's stream in every lane.
pub fn Streams.repeat(self, lane: Lane) -> Streams {
  Streams {
    count: [@count[lane]; lanes],
    share: [@share[lane]; lanes],
    times: @times.repeat(lane),
    sizes: @sizes.repeat(lane),
    lifetimes: @lifetimes.repeat(lane),
    dice: @dice.repeat(lane),
  }
}

// Returns how many allocations surely come before this time, which is nearly all that do. The
// microsecond that's taken off is more than rounding can add.
pub inline fn Streams.surely_before(self, shape: Shape, lane: Lane, time: Small) -> Small {
  progress = F64(min(max(time - shape.start - 1, 0), shape.span + 1)) * shape.per_micro
  min(whole_part(progress * F64(@count[lane])), @count[lane])
}

// An index that's past the last allocation gets the end of the run.
pub inline fn Streams.times(self, shape: Shape, indexes: Row) -> (Row, Mask) {
  var times: Row = [0; lanes], doubts = [false; lanes]
  for lane in 0..lanes {
    shares = F64(indexes[lane]) + @times.lane(lane).at(indexes[lane]).below_one()
    estimate = shape.time.product(shares, @share[lane])
    exists = indexes[lane] < @count[lane]
    times[lane] = if exists { estimate.whole } else { shape.end }
    doubts[lane] = exists & estimate.is_doubtful
  }

  (times, lanes_where(lane => doubts[lane]))
}

pub inline fn Streams.sizes(self, shape: Shape, indexes: Row) -> (Row, Mask) {
  shape.size.draw(@sizes, indexes)
}

pub inline fn Streams.lifetimes(self, shape: Shape, indexes: Row) -> (Row, Mask) {
  shape.lifetime.draw(@lifetimes, indexes)
}

// Returns every lane in which one of the site's bugs occurs, and now and then one in which none
// does. Stream.occurrence has the last word.
pub inline fn Streams.suspects(self, shape: Shape, indexes: Row) -> Mask {
  claim every lane in 0..lanes {
    if @lane(shape, lane).has_bug(indexes[lane]) { has_lane(result, lane) }
  }

  var found: Mask = 0
  for bug in 0..shape.odds.size {
    invariant every lane in 0..lanes {
      every done in 0..bug {
        if @lane(shape, lane).occurs(done, indexes[lane]) { has_lane(found, lane) }
      }
    }

    found |= @suspects_of(shape, bug, indexes)
  }

  found
}

inline fn Streams.suspects_of(self, shape: Shape, bug: Size, indexes: Row) -> Mask {
  claim every lane in 0..lanes {
    if @lane(shape, lane).occurs(bug, indexes[lane]) { has_lane(result, lane) }
  }

  odds = shape.odds[bug]
  lanes_where(lane => may_occur(@dice.lane(lane).at(4).at(2 * bug), odds, indexes[lane]))
}

// Vectors can't divide integers, so a float guesses the allocation's run. A wrong guess is suspect.
inline fn may_occur(runs: Dice, odds: Odds, index: Small) -> Bool {
  claim if runs.at(index / odds.limit).below(odds.limit) == index % odds.limit { result }

  run = min(whole_part(F64(index) / F64(odds.limit)), Int(odds.width >> 1))
  prove run * odds.limit < 1 << 63  // So the product below never wraps.
  place = u64(index) -% u64(run) *% u64(odds.limit)

  // Only the right run leaves a place that's inside it.
  prove if place < odds.limit { run == index / odds.limit and place == index % odds.limit }
  (place >= u64(odds.limit)) | runs.at(run).may_give(odds, place)
}
