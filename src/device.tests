import random
import ./fixtures { at, bug_of, eager, exactly, hog_after, plain_site, workload_of }
import ./outcomes { Outcomes }
import ./policy { OnCatch }
import ./ranges { Amounts, Time, Times }
import ./tally { Hogs }
import ./workload { Access, Bug, Site }
import ./worlds {
  larger_budgets, random_page_bytes, random_policy, random_workload, workload_to_fill,
}

// A site that allocates one block of 20 bytes.
fn block_at(time: Micros, lifetime: Micros, bugs: [Access] = []) -> Site {
  Site {
    ..plain_site,
    during: at(time),
    size: exactly(20),
    lifetime: at(lifetime),
    bugs: bugs.map(access => bug_of(access)),
  }
}

const on_right = Policy { ..eager, edge: :right }

fn run_for_100us(sites: List<Site>, policy: Policy = on_right) -> Tally {
  workload = workload_of(sites, micros: 100)
  Device.new(workload, 4096, Dice.new(1)).run(policy, hog_after)
}

// The outcomes of the last site's first bug.
fn outcomes(sites: List<Site>, policy: Policy = on_right) -> Outcomes {
  run_for_100us(sites, policy).sites[sites.size - 1].bugs[0]
}

test "an overflow is caught only if it crosses the alignment's gap" {
  expect outcomes([block_at(5, 9, [:overflow(exactly(12))])]).missed_as(:short_of_guard) == 1
  caught = outcomes([block_at(5, 9, [:overflow(exactly(13))])])
  expect caught.at_guard == 1 and caught.first_catch == 5
}

test "an underflow is caught only at the left edge" {
  site = block_at(5, 9, [:underflow(exactly(1))])
  expect outcomes([site]).missed_as(:short_of_guard) == 1
  expect outcomes([site], Policy { ..on_right, edge: :left }).at_guard == 1
}

test "an access that jumps the guard is caught only if the next slot is freed" {
  policy = Policy { ..on_right, slots: 2, edge: :left }
  site = block_at(5, 9, [:underflow(exactly(4097))])
  expect outcomes([site], policy).missed_as(:past_guard) == 1
  expect outcomes([block_at(0, 6), site], policy).missed_as(:past_guard) == 1
  expect outcomes([block_at(0, 5), site], policy).in_freed_slot == 1
}

test "a use after free is caught until the slot is reused, which a quarantine delays" {
  site = block_at(0, 10, [:use_after_free(at(20))])
  expect outcomes([block_at(30, 50), site]).first_catch == 30
  expect outcomes([block_at(29, 50), site]).missed_as(:slot_reused) == 1

  patient = Policy { ..on_right, quarantine: Time { micros: 20 } }
  expect outcomes([block_at(29, 50), site], patient).in_freed_slot == 1
}

test "a use after free that's due when the run ends is missed" {
  expect outcomes([block_at(0, 10, [:use_after_free(at(89))])]).first_catch == 99
  expect outcomes([block_at(0, 10, [:use_after_free(at(90))])]).missed_as(:run_ended) == 1
}

test "a block that isn't guarded hides its bug" {
  site = block_at(5, 9, [:overflow(exactly(100))])
  expect outcomes([block_at(0, 6), site]).missed_as(:no_slot) == 1
  expect outcomes([Site { ..site, size: exactly(4097) }]).missed_as(:too_large) == 1
  expect outcomes([site], Policy { ..on_right, sampling: :one_in(1 << 60) }).missed_as(:not_sampled)
    == 1
}

test "a guarded block is a hog if its lifetime is long enough, but its time ends with the run" {
  expect run_for_100us([block_at(each(5, 99), 19)]).sites[0].hogs == Hogs {}
  expect run_for_100us([block_at(81, each(20, 500))]).sites[0].hogs
    == Hogs { blocks: 1, live_at_end: 1, slot_micros: 19 }
  expect run_for_100us([block_at(5, 20)]).sites[0].hogs == Hogs { blocks: 1, slot_micros: 20 }

  tally = run_for_100us([block_at(5, 500), block_at(6, 500)])
  expect tally.sites[0].hogs == Hogs { blocks: 1, live_at_end: 1, slot_micros: 95 }
  expect tally.sites[1].hogs == Hogs {}
}

test "a boost lasts until each copy of a site has had a block guarded" {
  site = Site { ..block_at(0, 1), copies: 3, allocations: exactly(50), during: none }
  policy = Policy { ..on_right, slots: 9, sampling: :one_in(1 << 50), unseen_boost: 1 << 50 }
  expect run_for_100us([site], policy).sites[0].guarded == 3

  // The only slot is taken for the first half of the run, and the site keeps asking.
  late = run_for_100us([block_at(0, 50), Site { ..site, copies: 1 }], Policy { ..policy, slots: 1 })
  expect late.sites[1].no_slot == 25 and late.sites[1].guarded == 1
}

test "a reserve keeps a slot from a busy site, for one that's unseen" {
  sites: List<Site> = [
    Site { ..block_at(0, 500), allocations: exactly(9) },
    block_at(50, 9, [:overflow(exactly(13))]),
  ]
  expect outcomes(sites, Policy { ..on_right, slots: 4 }).missed_as(:no_slot) == 1
  expect outcomes(sites, Policy { ..on_right, slots: 4, unseen_reserve: 1 }).at_guard == 1
}

test "the largest counts, times and distances don't overflow" {
  most = 1 << 60
  accesses: List<Access> = [
    :overflow(exactly(most)),
    :underflow(exactly(most)),
    :use_after_free(at(most)),
  ]
  site = Site { ..block_at(0, most, accesses), allocations: exactly(most), during: none }
  workload = workload_of([site], micros: most)
  policy = Policy {
    ..on_right,
    slots: (1 << 32) - 1,
    quarantine: Time { micros: most },
    sampling: :one_in(1 << 54),
  }

  tally = Device.new(workload, 65536, Dice.new(1)).run(policy, hog_after).sites[0]
  expect tally.guarded > 0 and tally.bugs.all(bug => bug.planted == most and bug.caught() == 0)
}

const crashing = Policy { ..on_right, slots: 2, on_catch: :crash }

const to_the_guard: Access = :overflow(exactly(13))

// Each site's catches of each of its bugs.
fn catches(tally: Tally) -> List<List<Int>> {
  tally.sites.map(site => site.bugs.map(bug => bug.caught()))
}

test "a block's first catch crashes the device, and its other bugs are missed" {
  accesses: List<Access> = [
    :overflow(exactly(1)),
    :use_after_free(at(0)),
    to_the_guard,
    to_the_guard,
  ]
  tally = run_for_100us([block_at(5, 9, accesses)], crashing)
  expect catches(tally) == [[0, 0, 1, 0]]
  expect tally.sites[0].bugs.map(bug => bug.missed_as(:run_ended)) == [0, 1, 0, 1]
  expect tally.sites[0].sampled == 1 and tally.sites[0].guarded == 1
}

test "of the uses after free that are due together, the oldest block's first bug crashes" {
  // The older block has the later site and the higher slot, and is freed last.
  sites: List<Site> = [
    block_at(0, 1),
    block_at(2, 8, [:use_after_free(at(40))]),
    block_at(1, 19, List.filled(3, :use_after_free(at(30)))),
    block_at(50, 1),
  ]
  tally = run_for_100us(sites, crashing)
  expect catches(tally) == [[], [0], [1, 0, 0], []] and tally.sites[3].sampled == 0
}

test "a hog holds its slot until the crash, unless it's freed first" {
  lifetime = each(20, 25, 26, 95, 500)
  tally = run_for_100us([block_at(5, lifetime), block_at(30, 500, [to_the_guard])], crashing)
  expect tally.sites[0].hogs == Hogs { blocks: 1, slot_micros: min(lifetime, 25) }
  expect tally.sites[1].hogs == Hogs { blocks: 1 }
}

test "only the allocations before a crash are missed as not sampled, however many there are" {
  most = 1 << 60
  busy = Site {
    ..block_at(0, 1, [:underflow(exactly(1))]),
    allocations: exactly(most),
    during: none,
  }

  sites: List<Site> = [block_at(most / 4, most, [to_the_guard]), busy]
  workload = workload_of(sites, micros: most)
  policy = Policy { ..crashing, sampling: :one_in(1 << 54), unseen_boost: 1 << 54 }
  tally = Device.new(workload, 4096, Dice.new(1)).run(policy, hog_after).sites[1]

  // There's an allocation in about every microsecond.
  made = tally.sampled + tally.bugs[0].missed_as(:not_sampled)
  expect (made - most / 4).abs() <= 1 and tally.bugs[0].missed_as(:run_ended) == most - made
}

test "a device that crashes has just the first of the catches that it would have had" (seed: Int) {
  var rng = random.new(seed)
  (workload, policy) = (random_workload(edit rng), random_policy(edit rng))
  device = Device.new(workload, 4096, Dice.new(seed))
  whole = device.run(policy, hog_after)
  cut = device.run(Policy { ..policy, on_catch: :crash }, hog_after)
  all = whole.sites.flat_map(site => copy site.bugs)
  first = all.filter_map(bug => bug.first_catch).min()
  if first is none { expect cut == whole }

  kept = cut.sites.flat_map(site => copy site.bugs)
  expect kept.sum(bug => bug.caught()) == Int(first is not none)
  for index, bug in kept {
    expect bug.planted == all[index].planted
    expect bug.caught() == 0 or (bug.first_catch == first and all[index].first_catch == first)
  }
}

// The plain version. It visits every microsecond and every allocation, keeps a table of pages, and
// gives each occurrence a verdict of its own. It shares only the workload and the policy's dice
// rolls with the real one, and their own modules test those.

type Page = guard | unused | live | freed(at: Int)
type Verdict = at_guard | in_freed_slot | missed(Miss)

data Allocation { caller: Int, index: Int, born: Int, freed: Int }
data Judged { caller: Int, bug: Int, verdict: Verdict, time: Int }

type Plain {
  page_bytes: Int,
  pages: List<Page>,
  blocks: List<(Allocation, Int)> = [],  // each with its address
  verdicts: List<Judged> = [],
  sites: List<SiteTally>,
  next_samples: List<Int>,
  crashes: Bool,
  crashed_at: Int? = none,
}

fn run_plainly(device: Device, page_bytes: PageBytes, policy: Policy) -> Plain {
  var plain = Plain {
    page_bytes,
    pages: List.filled_by(2 * policy.slots + 1, page => if page % 2 == 0 {
      :guard
    } else {
      :unused
    }),
    sites: device.workload.sites.map(_ => SiteTally {}),
    next_samples: device.callers.map(caller => draw_sample(caller, policy, 0, false)),
    crashes: policy.on_catch is :crash,
  }

  var trace = List<Allocation>()
  for number, caller in device.callers {
    for index in 0..caller.stream.count {
      born = caller.stream.time(index)
      trace.push(Allocation {
        caller: number,
        index,
        born,
        freed: born + caller.stream.lifetime(index),
      })
    }
  }

  end = device.workload.duration.micros
  for now in 0..end {
    for (allocation, address) in plain.blocks {
      if allocation.freed == now { plain.pages[address / page_bytes] = :freed(now) }
    }

    plain.use_after_free(device, now, end)
    for allocation in trace {
      if allocation.born == now { plain.allocate(device, policy, allocation) }
    }
  }

  plain.use_after_free(device, end, end)
  for (allocation, _) in plain.blocks {
    if allocation.freed - allocation.born < hog_after { continue }
    held = List
      .filled_by(plain.crashed_at else end, now => Int(allocation.born <= now < allocation.freed))
      .sum()
    edit hogs = plain.sites[device.callers[allocation.caller].site].hogs
    hogs.blocks += 1
    hogs.slot_micros += held
    if allocation.freed >= end and plain.crashed_at is none { hogs.live_at_end += 1 }
  }

  plain
}

fn draw_sample(caller: Caller, policy: Policy, start: Int, is_seen: Bool) -> Int {
  boost = if is_seen { 1 } else { policy.unseen_boost }
  sampler = Sampler.new(policy.sampling, boost, caller.stream.site)
  sampler.next(caller.stream, start, caller.sampling_dice)
}

fn Plain.allocate(edit self, device: Device, policy: Policy, allocation: Allocation) {
  caller = device.callers[allocation.caller]
  size = caller.stream.size(allocation.index)
  guarded = @blocks.count(((other, _)) => other.caller == allocation.caller)
  is_sampled = @crashed_at is none and @next_samples[allocation.caller] == allocation.index
  available = @available_pages(policy, allocation.born)
  refusal: Miss? = if @crashed_at is not none {
    :run_ended
  } else if not is_sampled {
    :not_sampled
  } else if size > @page_bytes {
    :too_large
  } else if available.is_empty() or (guarded > 0 and available.size <= policy.unseen_reserve) {
    :no_slot
  } else {
    none
  }

  var address = 0
  if refusal is none {
    address = available[0] * @page_bytes
    if policy.edge.pick(guarded, caller.edge_dice.at(allocation.index)) is :right {
      address += @page_bytes - size
      while address % caller.stream.site.alignment != 0 { address -= 1 }
    }

    @pages[available[0]] = :live
    @blocks.push((allocation, address))
  }

  if is_sampled {
    is_seen = guarded > 0 or refusal is none
    @next_samples[allocation.caller] = draw_sample(caller, policy, allocation.index + 1, is_seen)
    @sites[caller.site].sampled += 1
    if refusal is none { @sites[caller.site].guarded += 1 }
    if refusal == :no_slot { @sites[caller.site].no_slot += 1 }
  }

  for bug in 0..caller.stream.site.bugs.size {
    occurrence = caller.stream.occurrence(bug, allocation.index) else continue
    verdict: Verdict = if refusal is some(reason) {
      :missed(reason)
    } else {
      :stray(offset) = occurrence else continue
      is_in_own_page = 0 <= address % @page_bytes + offset < @page_bytes
      @access(address + offset, if is_in_own_page { :short_of_guard } else { :past_guard })
    }

    @record(Judged { caller: allocation.caller, bug, verdict, time: allocation.born })
  }
}

fn Plain.record(edit self, judged: Judged) {
  @verdicts.push(judged)
  if @crashes and judged.verdict is not :missed(_) { @crashed_at = judged.time }
}

// Lists the pages that may take a block, in the order that they're used.
fn Plain.available_pages(self, policy: Policy, now: Int) -> List<Int> {
  var found = List<(Int, Int)>()
  for number, page in @pages {
    if page is :unused { found.push((-1, number)) }
    if page is :freed(time) and time + policy.quarantine.micros <= now {
      found.push((time, number))
    }
  }

  found.sorted().map(((_, number)) => number)
}

fn Plain.use_after_free(edit self, device: Device, now: Int, end: Int) {
  for (allocation, address) in copy @blocks {
    stream = device.callers[allocation.caller].stream
    for bug in 0..stream.site.bugs.size {
      some(:late(delay)) = stream.occurrence(bug, allocation.index) else continue
      if min(allocation.freed + delay, end) != now { continue }
      verdict: Verdict = if now == end {
        :missed(:run_ended)
      } else {
        @access(address, :slot_reused)
      }

      @record(Judged { caller: allocation.caller, bug, verdict, time: now })
    }
  }
}

fn Plain.access(self, address: Int, otherwise: Miss) -> Verdict {
  if @crashed_at is not none { return :missed(:run_ended) }
  match @pages.get(address.floor_div(@page_bytes)) {
    some(:guard) => :at_guard
    some(:freed(_)) => :in_freed_slot
    else => :missed(otherwise)
  }
}

test "a run agrees with the plain version" {
  on_catch = each(OnCatch.all)
  var verdicts_seen = Set<Verdict>()
  for seed in 0..1000 {
    var rng = random.new(seed)
    page_bytes = random_page_bytes(edit rng)
    workload = random_workload(edit rng, page_bytes)
    policy = Policy { ..random_policy(edit rng), on_catch }
    device = Device.new(workload, page_bytes, Dice.new(seed))
    plain = run_plainly(device, page_bytes, policy)
    expect_agreement(device, device.run(policy, hog_after), plain)
    verdicts_seen.extend(plain.verdicts.map(judged => judged.verdict))
  }

  expect verdicts_seen.size == Miss.all.size + 2
}

test "a run that uses up a larger budget agrees with the plain version" {
  slots = each(larger_budgets)
  var refused = 0
  for seed in 0..4 {
    var rng = random.new(seed + 10 * slots)
    page_bytes = random_page_bytes(edit rng)
    workload = workload_to_fill(edit rng, page_bytes, slots)
    policy = Policy { ..random_policy(edit rng), slots, unseen_reserve: rng.below(slots / 2) }
    device = Device.new(workload, page_bytes, Dice.new(seed))
    tally = device.run(policy, hog_after)
    expect_agreement(device, tally, run_plainly(device, page_bytes, policy))
    refused += tally.sites.sum(site => site.no_slot)
  }

  expect refused > 0
}

test "a crash among uses after free that are due together agrees with the plain version" (
  seed: Int,
) {
  var rng = random.new(seed)
  busy = workload_to_fill(edit rng, 4096, 16)
  bugs = List.filled_by(2, _ => Bug {
    name: "bug",
    one_in: rng.between(1, 3),
    access: :use_after_free(Times { low: 30, high: 31 }),
  })

  workload = Workload { ..busy, sites: busy.sites.map(site => Site { ..site, bugs }) }
  policy = Policy { ..random_policy(edit rng), slots: rng.between(1, 16), on_catch: :crash }
  device = Device.new(workload, 4096, Dice.new(seed))
  expect_agreement(device, device.run(policy, hog_after), run_plainly(device, 4096, policy))
}

fn expect_agreement(device: Device, tally: Tally, plain: Plain) {
  expect tally.most_slots_used == plain.pages.count(page => page is :live | :freed(_))
  for site, counts in tally.sites {
    expect SiteTally { ..counts, bugs: [] } == plain.sites[site]
    for bug, found in counts.bugs {
      own = plain.verdicts.filter(
        judged => device.callers[judged.caller].site == site and judged.bug == bug
      )
      expect found.planted == own.size
      expect found.at_guard == own.count(judged => judged.verdict is :at_guard)
      expect found.in_freed_slot == own.count(judged => judged.verdict is :in_freed_slot)
      expect found.first_catch
        == own.filter(judged => judged.verdict is not :missed(_)).first()?.time
      for reason in Miss.all {
        expect found.missed_as(reason) == own.count(judged => judged.verdict == :missed(reason))
      }
    }
  }
}
