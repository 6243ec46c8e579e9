// Runs one device's workload under a policy. This way takes any plan. Most are run by the much
// quicker squads instead, which group.tests compares with it.
//
// Only sampled allocations can reach the pool, so the run jumps from one to the next, and counts
// the bug occurrences in between by arithmetic. Its cost doesn't depend on how many allocations
// there are. device.tests compares it with a plain run that visits each of them.
//
// Within one microsecond, frees come first, in order of slot, then uses after free, in the order
// that their blocks were allocated, and then allocations, in order of call site. One block's bugs
// go in the plan's order.
//
// Under a policy that crashes, the run stops at its first catch, which may be partway through a
// microsecond. Every occurrence that was still to come is then missed, as "run ended".
import ./dice { Dice }
import ./hog_clock { HogClock }
import ./outcomes { Ledger, Miss, Total }
import ./policy { Policy, Sampler }
import ./pool { Block, Micros, PageBytes, Pool }
import ./ranges { Amount }
import ./tally { SiteTally, Tally }
import ./workload { Stream, Workload }

// A device is drawn once, before any policy is known, and its runs can only read it.
pub type Device {
  workload: read Workload,
  pub readonly page_bytes: PageBytes,
  callers: List<Caller>,
}

// One copy of a site. Every policy rolls the same dice, so luck differs between them only as far as
// their settings make it.
type Caller { site: Size, stream: Stream, sampling_dice: Dice, edge_dice: Dice }

pub data CallerDice { stream: Dice, sampling: Dice, edge: Dice }

pub inline fn caller_dice(device: Dice, site: Size, number: Size) -> CallerDice {
  own = device.at(site).at(number)
  CallerDice { stream: own.at(0), sampling: own.at(1), edge: own.at(2) }
}

// Each copy of the first so many sites, as its site and its number.
pub spec fn roster(workload: Workload, sites: Int) -> [(Int, Int)] {
  claim every (site, number) in result { 0 <= site < workload.sites.size and 0 <= number < 1 << 32 }

  if not (0 < sites <= workload.sites.size) { return [] }
  roster(workload, sites - 1)
    + range_list(0, workload.sites[sites - 1].copies).map(number => (sites - 1, number))
}

// What a device allocates, in either engine. No policy comes into it.
pub spec fn is_drawn(stream: Stream, workload: Workload, device: Dice, caller: (Int, Int)) -> Bool {
  opaque

  (site, number) = caller
  0 <= site < workload.sites.size
    and 0 <= number < 1 << 32
    and identical(
      stream,
      Stream.new(workload.sites[site], workload.duration, caller_dice(device, site, number).stream),
    )
}

pub fn Device.new(workload: read Workload, page_bytes: PageBytes, dice: Dice) -> Device {
  spec all = roster(workload, workload.sites.size)
  claim result.page_bytes == page_bytes and are_drawn(result.callers, workload, dice, all)

  var callers = List<Caller>()
  for site in 0..workload.sites.size {
    invariant are_drawn(callers, workload, dice, roster(workload, site))

    for number in 0..workload.sites[site].copies {
      invariant callers.size == roster(workload, site).size + number
      invariant are_drawn(callers, workload, dice, roster(workload, site + 1)[..callers.size])

      own = caller_dice(dice, site, number)
      stream = Stream.new(workload.sites[site], workload.duration, own.stream)
      callers.push(Caller { site, stream, sampling_dice: own.sampling, edge_dice: own.edge })
    }
  }

  Device { workload, page_bytes, callers }
}

spec fn are_drawn(
  callers: [Caller],
  workload: Workload,
  device: Dice,
  names: [(Int, Int)],
) -> Bool {
  callers.size == names.size
    and every place, caller in callers { is_drawn(caller.stream, workload, device, names[place]) }
}

pub fn Device.run(self, policy: Policy, hog_after: Micros) -> Tally {
  claim policy.asks_for(result.limits, @page_bytes) and result.most_slots_used <= policy.slots
  claim if policy.on_catch is :crash { result.catches() <= 1 }

  var run = Run.new(self, policy, hog_after)
  for caller in 0..@callers.size {
    if run.next_sample(caller, 0) is some(sample) { run.samples.push(sample, Sample.is_before) }
  }

  while run.samples.peek() is some(first) {
    sample = copy first
    run.advance(sample.time)
    if run.crash is not none { break }
    run.place(sample)
    if run.next_sample(sample.caller, sample.index + 1) is some(next) {
      run.samples.replace_first(next, Sample.is_before)
    } else {
      run.samples.pop(Sample.is_before)
    }
  }

  run.advance(@workload.duration.micros)
  if run.crash is some(crash) {
    run.miss_unmade_allocations(crash)
    run.miss_unmade_uses()
  }

  run.finish()
}

// An allocation that the policy has sampled.
type Sample { time: Micros, caller: Size, index: Amount }

fn Sample.is_before(self, other: Sample) -> Bool { (@time, @caller) < (other.time, other.caller) }

// A point in a run. In its microsecond, the device has made the allocations of the earlier callers,
// and this one's that come before `index`.
type Point { time: Micros, caller: Size = 0, index: Amount = 0 }

// Returns how many allocations a caller has made by then.
fn Point.allocations_made(self, caller: Size, stream: Stream) -> Amount {
  var low = 0, high = stream.count
  while low < high {
    middle = (low + high) / 2
    if (stream.time(middle), caller, middle) < (@time, @caller, @index) {
      low = middle + 1
    } else {
      high = middle
    }
  }

  low
}

// Something that the program will do to a guarded block. `turn` orders those of one kind that are
// due together.
type Event { time: Micros, turn: Total, block: Block, action: Action }
type Action = free(site: Size, is_hog: Bool) | use_after_free(site: Size, bug: Size)

fn Event.is_before(self, other: Event) -> Bool {
  (@time, @is_use(), @turn) < (other.time, other.is_use(), other.turn)
}

fn Event.is_use(self) -> Bool { @action is :use_after_free(_, _) }

fn put_off(edit events: Heap<Event>, event: Event) {
  claim is_permutation(events.items(), (old events).items() + [event])

  events.push(event, Event.is_before)
}

type Run {
  device: read Device,
  policy: read Policy,
  hog_after: Micros,
  pool: Pool,
  samples: Heap<Sample> = Heap(),  // the next one of each caller
  events: Heap<Event> = Heap(),
  guarded: List<Total>,  // for each caller
  sites: List<SiteRun>,
  late_uses: Total = 0,  // how many have been put off
  crash: Point? = none,  // where a catch stopped the device
}
  // The pool's own claims then hold a run to its policy and its plan, and not just to some limits.
  claim @policy.asks_for(@pool.limits(), @device.page_bytes)

  // A device crashes exactly when its policy says so and it has a catch, and it has no second one.
  claim match @policy.on_catch {
    :continue => @crash is none
    :crash => catches_in(@sites) == Int(@crash is not none)
  }

spec fn catches_in(sites: [SiteRun]) -> Int {
  sites.sum(site => site.bugs.sum(ledger => ledger.catches()))
}

type SiteRun {
  seen_sampler: Sampler,
  unseen_sampler: Sampler,
  sampled: Total = 0,
  guarded: Total = 0,
  no_slot: Total = 0,
  hogs: HogClock = HogClock.new(),
  bugs: List<Ledger>,
}

fn Run.new(device: read Device, policy: read Policy, hog_after: Micros) -> Run {
  Run {
    device,
    policy,
    hog_after,
    pool: Pool.new(device.page_bytes, policy.slots, policy.quarantine.micros),
    guarded: List.filled(device.callers.size, 0),
    sites: device.workload.sites.map(site => SiteRun {
      seen_sampler: Sampler.new(policy.sampling, 1, site),
      unseen_sampler: Sampler.new(policy.sampling, policy.unseen_boost, site),
      bugs: List.filled(site.bugs.size, Ledger.new()),
    }),
  }
}

// This changes only at one of the caller's own samples, so its next one can be drawn in advance.
fn Run.is_seen(self, caller: Size) -> Bool { @guarded[caller] > 0 }

// Finds a caller's first sample from `start` on. The occurrences that it passes over are missed as
// not sampled right away, ahead of their time. A crash may yet come first, and the next function
// then takes those misses back.
fn Run.next_sample(edit self, caller: Size, start: Amount) -> Sample? {
  Caller { site, stream, sampling_dice, .. } = @device.callers[caller]
  sampler = if @is_seen(caller) { @sites[site].seen_sampler } else { @sites[site].unseen_sampler }
  index = sampler.next(stream, start, sampling_dice)
  for bug, edit ledger in @sites[site].bugs {
    passed = stream.occurrences_before(bug, index) - stream.occurrences_before(bug, start)
    ledger.record_misses(:not_sampled, passed)
  }

  if index < stream.count { Sample { time: stream.time(index), caller, index } } else { none }
}

// Misses the occurrences in the allocations that a crash cut off. Those before each caller's next
// sample were already missed as not sampled, so they only change their reason.
fn Run.miss_unmade_allocations(edit self, crash: Point) {
  var counted = @device.callers.map(caller => caller.stream.count)
  for sample in @samples.unordered() { counted[sample.caller] = sample.index }
  for caller, Caller { site, stream, .. } in @device.callers {
    if stream.site.bugs.is_empty() { continue }
    made = crash.allocations_made(caller, stream)
    for bug, edit ledger in @sites[site].bugs {
      past = stream.occurrences_before(bug, made)
      ledger.withdraw_misses(:not_sampled, stream.occurrences_before(bug, counted[caller]) - past)
      ledger.record_misses(:run_ended, stream.occurrences_before(bug, stream.count) - past)
    }
  }
}

// Does all that's due by this time, as far as any crash.
fn Run.advance(edit self, time: Micros) {
  // Each access is one that was put off, and is made at its own time.
  claim before judge(_, pool, block, offset, _) {
    offset == 0 and pool.now <= time and any event in (old @events).items() {
      event.action is not :free(_, _) and event.block == block and event.time == pool.now
    }
  }

  claim @crash is not none or @pool.now == time

  while @crash is none and @events.peek() is some(first) and first.time <= time {
    event = copy first
    @events.pop(Event.is_before)
    @pool.advance(event.time)
    match event.action {
      :free(site, is_hog) => {
        @pool.free(event.block.slot)
        if is_hog { @sites[site].hogs.free(event.time) }
      }
      :use_after_free(site, bug) =>
        @access(site, bug, event.block, 0, :slot_reused, Point { time: event.time })
    }
  }

  if @crash is none { @pool.advance(time) }
}

// Misses the uses after free that `advance` didn't reach before a crash.
fn Run.miss_unmade_uses(edit self) {
  for event in @events.unordered() {
    :use_after_free(site, bug) = event.action else continue
    @sites[site].bugs[bug].record_misses(:run_ended, 1)
  }
}

// Tries to guard a sampled allocation, and plays out its bugs.
fn Run.place(edit self, sample: Sample) {
  proved require @crash is none
  claim before Run.guard(_, _, size) { last Stream.size(index: sample.index) returned size }
  claim before Run.play_bugs(_, _, block, freed) {
    last Run.guard returned some(block)
      and last Stream.lifetime(index: sample.index) returned lifetime
      and freed == sample.time + lifetime
  }

  // If the block is guarded, its own lifetime decides whether it's a hog.
  spec caller = (old @device).callers[sample.caller]
  spec earlier = (old @sites)[caller.site]
  claim @sites[caller.site].hogs.blocks - earlier.hogs.blocks
    == if caller.stream.lifetime(sample.index) >= old @hog_after {
      @sites[caller.site].guarded - earlier.guarded
    } else {
      0
    }

  Caller { site, stream, .. } = @device.callers[sample.caller]
  @sites[site].sampled += 1
  size = stream.size(sample.index)
  if size > @pool.page_bytes { return @refuse(sample, :too_large) }

  block = @guard(sample, size) else return @refuse(sample, :no_slot)
  @guarded[sample.caller] += 1
  @sites[site].guarded += 1

  lifetime = stream.lifetime(sample.index)
  is_hog = lifetime >= @hog_after
  if is_hog { @sites[site].hogs.allocate(sample.time) }

  freed = sample.time + lifetime
  if freed < @device.workload.duration.micros {
    put_off(edit @events, Event {
      time: freed,
      turn: block.slot,
      block,
      action: :free(site, is_hog),
    })
  }

  @play_bugs(sample, block, freed)
}

// Plays out the bugs of a block that has just been guarded.
fn Run.play_bugs(edit self, sample: Sample, block: Block, freed: Int) {
  // An overflow or an underflow is made at once.
  claim before judge(_, pool, own, offset, _) {
    identical(pool, old @pool)
      and own == block
      and last Stream.occurrence(index: sample.index) returned some(:stray(offset))
  }

  // A use after free is put off until its delay after the free.
  claim before put_off(_, event) {
    event.block == block
      and last Stream.occurrence(index: sample.index) returned some(:late(delay))
      and event.time == freed + delay
  }

  Caller { site, stream, .. } = @device.callers[sample.caller]
  end = @device.workload.duration.micros
  point = Point { time: sample.time, caller: sample.caller, index: sample.index + 1 }
  for bug in 0..stream.site.bugs.size {
    match stream.occurrence(bug, sample.index) else continue {
      :stray(offset) => @access(site, bug, block, offset, :short_of_guard, point)
      :late(delay) if freed + delay >= end => @sites[site].bugs[bug].record_misses(:run_ended, 1)
      :late(delay) => {
        @late_uses += 1
        put_off(edit @events, Event {
          time: freed + delay,
          turn: @late_uses,
          block,
          action: :use_after_free(site, bug),
        })
      }
    }
  }
}

fn Run.guard(edit self, sample: Sample, size: Int) -> Block? {
  // A block gets a slot if one is available, but only an unseen site may dip into the reserve.
  spec kept = if (old @guarded)[sample.caller] == 0 { 0 } else { (old @policy).unseen_reserve }
  claim (result is not none) == ((old @pool).available() > kept)
  claim if result is some(block) {
    spec alignment = @device.callers[sample.caller].stream.site.alignment
    block.is_placed(@device.page_bytes, size, alignment, :left)
      or block.is_placed(@device.page_bytes, size, alignment, :right)
  }

  spare = if @is_seen(sample.caller) { @policy.unseen_reserve } else { 0 }
  if not @pool.has_room(spare) { return none }

  Caller { stream, edge_dice, .. } = @device.callers[sample.caller]
  edge = @policy.edge.pick(@guarded[sample.caller], edge_dice.at(sample.index))
  @pool.allocate(size, stream.site.alignment, edge)
}

// The block goes to the ordinary heap, where no bug is noticed.
fn Run.refuse(edit self, sample: Sample, reason: Miss) {
  Caller { site, stream, .. } = @device.callers[sample.caller]
  if reason is :no_slot { @sites[site].no_slot += 1 }
  for bug, edit ledger in @sites[site].bugs {
    if stream.occurrence(bug, sample.index) is not none { ledger.record_misses(reason, 1) }
  }
}

// Makes a bug's access at this point, unless the device has crashed.
fn Run.access(
  edit self,
  site: Size,
  bug: Size,
  block: Block,
  offset: Int,
  in_own_slot: Miss,
  point: Point,
) {
  edit ledger = @sites[site].bugs[bug]
  if @crash is not none { return ledger.record_misses(:run_ended, 1) }

  is_caught = judge(edit ledger, @pool, block, offset, in_own_slot)
  if is_caught and @policy.on_catch is :crash { @crash = point }
}

// Makes a bug's access, and gives its verdict. Returns whether it was caught.
fn judge(edit ledger: Ledger, pool: Pool, block: Block, offset: Int, in_own_slot: Miss) -> Bool {
  claim result == pool.traps(block.address + offset)
  claim ledger.has_gained(old ledger, 1, pool.traps(block.address + offset))

  touch = pool.touch(block.address + offset)
  ledger.record_touch(touch, block.slot, in_own_slot, pool.now)
  touch is :faults(_)
}

fn Run.finish(self) -> Tally {
  claim result.catches() == catches_in(@sites)
  claim @policy.asks_for(result.limits, @device.page_bytes)
  claim result.most_slots_used <= @policy.slots

  var planted = @sites.map(site => List.filled(site.bugs.size, 0))
  for caller in @device.callers {
    for bug, edit count in planted[caller.site] {
      count += caller.stream.occurrences_before(bug, caller.stream.count)
    }
  }

  stop = @crash?.time else @device.workload.duration.micros
  var tally = Tally { limits: @pool.limits(), most_slots_used: @pool.slots_used(), sites: [] }
  for site, state in @sites {
    bugs = List.filled_by(state.bugs.size, bug => state.bugs[bug].close(planted[site][bug]))
    hogs = state.hogs.close(stop, has_crashed: @crash is not none)
    SiteRun { sampled, guarded, no_slot, .. } = state
    tally.sites.push(SiteTally { sampled, guarded, no_slot, hogs, bugs })
  }

  tally
}
