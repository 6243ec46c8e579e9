// What the program on a device does. Nothing here knows of any policy: an allocation depends only
// on its workload, its dice and its index, which is why every policy gets the same ones.
import ./dice { Dice }
import ./pool { Alignment, Micros }
import ./ranges { Amount, Amounts, Positive, Time, Times }

// In one workload, counting every copy. Each takes memory on every device that's being simulated.
const most_call_sites = 1_000_000

pub type Copies = Int
  where 1 <= it <= most_call_sites, "must be 1 to 1,000,000, the most call sites in a workload"

pub type Count = Int where 1 <= it < 1 << 32, "must be 1 to 4294967295"
pub type Bytes = Amounts where it.low >= 1, "must be at least 1"
pub type Lifetimes = Times where it.low >= 1, "must be at least 1us"
pub type RunTime = Time where it.micros >= 1, "must be at least 1us"

// All of its devices start together, and run for the same time.
pub data Workload { name: Text, devices: Count, duration: RunTime, sites: List<Site> }
  where sites.all(site => site.is_within(duration)), "has a site that allocates after the run ends",
    sites.sum(site => Int(site.copies)) <= most_call_sites,
    "has more than 1,000,000 call sites, counting every copy"

// A call site, or with `copies`, several that are alike but which a policy can tell apart.
pub data Site {
  name: Text,
  copies: Copies = 1,
  allocations: Amounts,  // on one device, by each copy
  during: Times?,        // the whole run if it's none
  size: Bytes,
  alignment: Alignment = 16,
  lifetime: Lifetimes,
  bugs: List<Bug> = [],
}

// The bug occurs once, at a random place, in each run of `one_in` allocations at its site.
pub data Bug { name: Text, one_in: Positive, access: Access }

// An occurrence touches one byte. An overflow or underflow of 1 touches the byte next to the block,
// as soon as the block is allocated. A use after free touches its first byte, after a delay.
pub type Access = overflow(Bytes) | underflow(Bytes) | use_after_free(Times)

// One occurrence's access. An offset is from the block's first byte.
pub type Occurrence = stray(offset: Int) | late(delay: Micros)

// The occurrence is one that the plan describes, for a block of this size.
spec fn Access.allows(self, size: Int, occurrence: Occurrence) -> Bool {
  match self {
    :overflow(bytes) =>
      occurrence is :stray(offset) and bytes.low <= offset - (size - 1) <= bytes.high
    :underflow(bytes) => occurrence is :stray(offset) and bytes.low <= -offset <= bytes.high
    :use_after_free(delays) => occurrence is :late(delay) and delays.low <= delay <= delays.high
  }
}

fn Site.is_within(self, duration: Time) -> Bool {
  during = @during else return true
  during.low < duration.micros and during.high <= duration.micros
}

// A site's time, cut into a share for each allocation. Each is `width` units wide, and 2^63 units
// are `scale` microseconds.
pub data Shares { width: Int where it >= 1, scale: u64 }

pub fn Shares.new(span: Micros, count: Positive) -> Shares {
  width = Int.max_value() / count

  // Rounding leaves up to `count` units over, which is usually far less than a microsecond. If it
  // isn't, the scale has to grow, so that the shares still fill the span.
  if i128(span) * count < 1 << 62 { return Shares { width, scale: u64(span) } }
  Shares { width, scale: u64((i128(span) << 63) / (i128(width) * count)) }
}

// The allocations of one call site on one device, which are numbered from 0 in order of time. Each
// is at a random moment in its own equal share of the site's time.
pub type Stream {
  pub readonly site: read Site,
  pub readonly count: Amount,
  start: Micros,
  shares: Shares,
  times: Dice,
  sizes: Dice,
  lifetimes: Dice,
  bugs: Dice,
}

pub fn Stream.new(site: read Site, duration: Time, dice: Dice) -> Stream {
  count = site.allocations.draw(dice.at(0))
  during = site.during else Times { low: 0, high: duration.micros }
  Stream {
    site,
    count,
    start: during.low,
    shares: Shares.new(during.high - during.low, max(count, 1)),
    times: dice.at(1),
    sizes: dice.at(2),
    lifetimes: dice.at(3),
    bugs: dice.at(4),
  }
}

pub fn Stream.time(self, index: Amount) -> Micros {
  require index < @count

  progress = index * @shares.width + @times.at(index).below(@shares.width)
  @start + Int((2 * u64(progress)).mul_high(@shares.scale))
}

pub fn Stream.size(self, index: Amount) -> Positive {
  claim @site.size.low <= result <= @site.size.high

  @site.size.draw(@sizes.at(index))
}

pub fn Stream.lifetime(self, index: Amount) -> Positive {
  claim @site.lifetime.low <= result <= @site.lifetime.high

  @site.lifetime.draw(@lifetimes.at(index))
}

// Returns what one of the site's bugs does to this allocation, if it occurs there.
pub fn Stream.occurrence(self, bug: Size, index: Amount) -> Occurrence? {
  claim (result is not none) == @occurs(bug, index)
  claim if result is some(found) { @site.bugs[bug].access.allows(@size(index), found) }

  // No access to a block's own bytes is taken for an overflow or an underflow.
  claim if result is some(:stray(offset)) { offset < 0 or offset >= @size(index) }

  if @place_in_run(bug, index) != index % @site.bugs[bug].one_in { return none }
  dice = @bugs.at(2 * bug + 1).at(index)
  match @site.bugs[bug].access {
    :overflow(bytes) => :stray(@size(index) - 1 + bytes.draw(dice))
    :underflow(bytes) => :stray(-bytes.draw(dice))
    :use_after_free(delay) => :late(delay.draw(dice))
  }
}

pub spec fn Stream.occurs(self, bug: Int, index: Amount) -> Bool {
  opaque

  0 <= bug < @site.bugs.size and @place_in_run(bug, index) == index % @site.bugs[bug].one_in
}

pub spec fn Stream.has_bug(self, index: Amount) -> Bool {
  any bug in 0..@site.bugs.size { @occurs(bug, index) }
}

// Counts a bug's occurrences in the allocations before this one, without visiting them.
pub fn Stream.occurrences_before(self, bug: Size, index: Amount) -> Amount {
  one_in = @site.bugs[bug].one_in
  index / one_in + Int(@place_in_run(bug, index) < index % one_in)
}

// Returns where the bug occurs in the run of `one_in` allocations that this one belongs to.
fn Stream.place_in_run(self, bug: Size, index: Amount) -> Int {
  one_in = @site.bugs[bug].one_in
  @bugs.at(2 * bug).at(index / one_in).below(one_in)
}

// So skipping from one allocation to another passes just the occurrences that lie between them.
pub proof fn each_occurrence_is_counted_once(stream: Stream, bug: Size, index: Amount) {
  require bug < stream.site.bugs.size, index < stream.count

  claim stream.occurrences_before(bug, 0) == 0
  claim stream.occurrences_before(bug, index + 1)
    == stream.occurrences_before(bug, index) + Int(stream.occurrence(bug, index) is not none)
}
