// The slot allocators of eight devices, side by side. Each lane hands out the slots that a Pool
// would. It's told when a block will be freed as the block is allocated, so a free takes no work.
part of pool

const slot_bits = 8

// Each allocation moves every slot in the queue, so a Pool is quicker for a larger budget.
pub const most_slots_in_rows = 1 << slot_bits

// When a slot will next be available, above the slot's number. That's at time 0 only if it has
// never been used. So in rising order, entries are in the order that their slots are handed out.
type Entry = Int where 0 <= it <= end_of_queue

const end_of_queue = 1 << 62

const last_slot = most_slots_in_rows - 1

// How many entries are moved in each pass of a loop.
const stride = 4

inline fn entry(time: Int, slot: Small) -> Entry { (time << slot_bits) + slot }

inline fn entry_time(of: Entry) -> Int { of >> slot_bits }

inline fn entry_slot(of: Entry) -> Small { of & last_slot }

// The claims are in terms of `frees`, which has the time at which each slot's latest block is
// freed, or none if it has had no block. So they don't depend on how an entry is packed.
pub type Pools {
  pub readonly page_bytes: PageBytes,
  pub readonly budget: Budget,
  quarantine: Micros,
  pub readonly reserve: Size,
  now: Row = [0; lanes],               // when each lane was last offered a block
  queue: List<[Entry; lanes]>,         // each slot's entry in rising order, and then `end_of_queue`
  frees: ProofOnly<List<List<Int?>>>,  // for each lane, and each slot
} where reserve <= budget < queue.size
  claim @budget <= most_slots_in_rows and @queue.size % stride == 1 and @frees.size == lanes
  claim every lane in 0..lanes {
    @frees[lane].size == @budget and is_queue(column(@queue, lane), @frees[lane], @quarantine)
  }

// No time in a row is as late as the end of a quarantine that's this long, so a longer one is cut
// to it.
const longest_wait = (1 << 52) - 1

// `reserve` is how many of the available slots are kept from the blocks that have to spare them.
pub fn Pools.new(
  page_bytes: PageBytes,
  budget: Budget,
  quarantine: Micros,
  reserve: Budget,
) -> Pools {
  require budget <= most_slots_in_rows
  claim result.limits() == Limits { page_bytes, budget, quarantine }
  claim result.reserve == min(reserve, budget)
  claim every lane in 0..lanes {
    every slot in 0..budget { result.freed_at(lane, slot) is none }
  }

  var queue = List<[Entry; lanes]>.filled(budget.round_up(stride) + 1, [end_of_queue; lanes])
  for slot in 0..budget { queue[slot] = [slot; lanes] }

  spec unused = never_used(budget)
  prove every lane in 0..lanes { is_queue(column(queue, lane), unused, quarantine) } by {
    first_queue(column(queue, lane), unused, quarantine)
  }

  spec frees = range_list(0, lanes).map(_ => unused)
  Pools {
    page_bytes,
    budget,
    quarantine,
    reserve: min(reserve, budget),
    queue,
    frees: proof_only(frees),
  }
}

pub fn Pools.limits(self) -> Limits {
  Limits { page_bytes: @page_bytes, budget: @budget, quarantine: @quarantine }
}

// Returns the time from which a block could have a slot. No allocation can make that earlier.
pub inline fn Pools.opens_at(self, lane: Lane, spares_reserve: Bool) -> Int {
  entry_time(if spares_reserve { @queue[@reserve][lane] } else { @queue[0][lane] })
}

// The lanes whose blocks got slots, and those slots.
pub data Grants { granted: Mask, slots: Row }

// Offers a block in each `wanted` lane. It's allocated at `now`, and will be `freed` later.
pub inline fn Pools.allocate(
  edit self,
  now: Row,
  freed: Row,
  wanted: Mask,
  sparing: Mask,
) -> Grants {
  require wanted & lanes_where(lane => now[lane] < @now[lane]) == 0
  require wanted & lanes_where(lane => freed[lane] <= now[lane]) == 0

  // A slot that's handed out was available. It's now taken until `freed`, and no other has changed.
  claim every lane in 0..lanes {
    spec slot = result.slots[lane]
    if has_lane(result.granted, lane) {
      has_lane(wanted, lane)
        and (old self).is_available(lane, slot, now[lane])
        and @frees[lane] == (old @frees)[lane].with_item_at(slot, freed[lane])
    } else {
      @frees[lane] == (old @frees)[lane]
    }
  }

  // A block gets a slot exactly when more are available than it has to spare.
  claim every lane in 0..lanes {
    spec spare = if has_lane(sparing, lane) { @reserve } else { 0 }
    has_lane(result.granted, lane)
      == (has_lane(wanted, lane) and (old self).available(lane, now[lane]) > spare)
  }

  claim every lane in 0..lanes {
    @now[lane] == if has_lane(wanted, lane) { now[lane] } else { (old @now)[lane] }
  }

  // Each step waits for the first entry of the last, so as little as possible depends on it.
  var latest = [-1; lanes], here: [Entry; lanes] = [0; lanes], deciding = [0; lanes]
  var offered: Row = [0; lanes]
  for lane in 0..lanes {
    latest[lane] = if has_lane(wanted, lane) { entry(now[lane], last_slot) } else { -1 }
    offered[lane] = if has_lane(wanted, lane) { now[lane] } else { @now[lane] }
    here[lane] = @queue[0][lane]
    deciding[lane] = if has_lane(sparing, lane) { @queue[@reserve][lane] } else { here[lane] }
  }

  // A lane that's refused gets the lowest entry, which leaves its queue as it is.
  granted = lanes_where(lane => deciding[lane] <= latest[lane])
  wait = min(@quarantine, longest_wait)
  var added: [Entry; lanes] = [0; lanes], slots: Row = [0; lanes]
  for lane in 0..lanes {
    invariant every done in 0..lane {
      slots[done] == here[done] % most_slots_in_rows
        and added[done]
          == if deciding[done] <= latest[done] {
            entry_of(freed[done], slots[done], @quarantine)
          } else {
            0
          }
    }

    slots[lane] = entry_slot(here[lane])
    next_turn = entry(freed[lane] + wait, slots[lane])
    added[lane] = if deciding[lane] <= latest[lane] { next_turn } else { 0 }
  }

  prove every lane in 0..lanes {
    if has_lane(granted, lane) {
      has_lane(wanted, lane)
        and here[lane] <= latest[lane]
        and @is_available(lane, slots[lane], now[lane])
    }
  } by {
    first_is_available(
      column(@queue, lane),
      @frees[lane],
      @quarantine,
      if has_lane(sparing, lane) { @reserve } else { 0 },
      now[lane],
    )
  }

  prove every lane in 0..lanes {
    spec spare = if has_lane(sparing, lane) { @reserve } else { 0 }
    has_lane(granted, lane) == (has_lane(wanted, lane) and @available(lane, now[lane]) > spare)
  } by {
    place_counts_available(
      column(@queue, lane),
      @frees[lane],
      @quarantine,
      if has_lane(sparing, lane) { @reserve } else { 0 },
      now[lane],
    )
  }

  replace_first(edit @queue, added)
  @now = offered
  @frees = proof_only(
    range_list(0, lanes).map(lane => {
      if has_lane(granted, lane) {
        @frees[lane].with_item_at(slots[lane], freed[lane])
      } else {
        @frees[lane]
      }
    })
  )

  prove every lane in 0..lanes { is_queue(column(@queue, lane), @frees[lane], @quarantine) } by {
    spec before = column(old @queue, lane)
    if has_lane(granted, lane) {
      grant_keeps_queue(
        before,
        column(@queue, lane),
        (old @frees)[lane],
        @quarantine,
        slots[lane],
        freed[lane],
      )
    } else {
      refusal_keeps_queue(before, column(@queue, lane), (old @frees)[lane], @quarantine)
    }
  }

  Grants { granted, slots }
}

// In each lane, drops the first entry and sorts in the added one, with no branch.
inline fn replace_first(edit queue: [[Entry; lanes]], added: [Entry; lanes]) {
  proved require queue.size % stride == 1
  claim every lane in 0..lanes {
    is_shifted(column(old queue, lane), added[lane], column(queue, lane))
  }

  var here: [Entry; lanes] = [0; lanes], first = 0
  for lane in 0..lanes { here[lane] = queue[0][lane] }
  while first + stride < queue.size {
    invariant first % stride == 0 and 0 <= first < queue.size
    invariant is_shifted_up_to(old queue, added, queue, first)

    edit rows = queue[first..first + stride + 1]
    spec before = rows
    for place in 0..stride {
      invariant every lane in 0..lanes { here[lane] == before[place][lane] }
      invariant is_shifted_up_to(before, added, rows, place)

      var next: [Entry; lanes] = [0; lanes], moved: [Entry; lanes] = [0; lanes]
      for lane in 0..lanes { next[lane] = rows[place + 1][lane] }
      for lane in 0..lanes { moved[lane] = min(next[lane], max(here[lane], added[lane])) }
      store(edit rows[place], moved)
      store(edit here, next)
    }

    first += stride
  }
}

inline fn store(edit row: [Entry; lanes], from: [Entry; lanes]) {
  claim every lane in 0..lanes { row[lane] == from[lane] }

  for lane in 0..lanes { row[lane] = from[lane] }
}

// Returns how many of a device's slots have ever held a block.
pub fn Pools.slots_used(self, lane: Lane) -> Size {
  // Only a slot that has never been used is available at time 0.
  claim result == @budget - @available(lane, 0) and result <= @budget

  spec unused = @available(lane, 0)
  prove every place in 0..@budget {
    (entry_time(@queue[place][lane]) > 0) == (place >= unused)
  } by {
    place_counts_available(column(@queue, lane), @frees[lane], @quarantine, place, 0)
  }

  prove @queue[..unused].count(row => entry_time(row[lane]) > 0) == 0
  @queue[..@budget].count(row => entry_time(row[lane]) > 0)
}

// Says what happens when a device's program touches this address at `now`.
pub fn Pools.touch(self, lane: Lane, address: Int, now: Micros) -> Touch {
  require now >= @now[lane]
  claim (result is :faults(_)) == @traps(lane, address, now)

  touch_pages(@page_bytes, @budget, address, slot => @state(lane, slot, now))
}

// Returns none for a slot that has never been used.
fn Pools.state(self, lane: Lane, slot: Size, now: Micros) -> Slot? {
  require slot < @budget
  claim (result is some(:freed(_))) == (@freed_at(lane, slot) is some(at) and at <= now)

  // Bugs mostly touch slots that were handed out lately, which are near the back.
  row = @queue[..@budget].last_where(row => entry_slot(row[lane]) == slot)
    else panic("slots stay queued")
  available = entry_time(row[lane])
  freed = available - min(@quarantine, longest_wait)
  if available == 0 { none } else if freed <= now { :freed(freed) } else { :live }
}

// When the slot's latest block is freed, or none if it has had no block.
spec fn Pools.freed_at(self, lane: Lane, slot: Int) -> Int? {
  if 0 <= slot < @budget { @frees[lane][slot] } else { none }
}

// The slot is within the budget, and has never been used or was freed a whole quarantine ago.
spec fn Pools.is_available(self, lane: Lane, slot: Int, now: Int) -> Bool {
  0 <= slot < @budget and is_rested(@freed_at(lane, slot), @quarantine, now)
}

pub spec fn Pools.available(self, lane: Lane, now: Int) -> Int {
  count_rested(@frees[lane], @quarantine, now)
}

spec fn count_rested(frees: [Int?], quarantine: Int, now: Int) -> Int {
  opaque

  range_list(0, frees.size).count(slot => is_rested(frees[slot], quarantine, now))
}

spec fn is_rested(freed: Int?, quarantine: Int, now: Int) -> Bool {
  if freed is some(at) { at + quarantine <= now } else { true }
}

pub spec fn Pools.traps(self, lane: Lane, address: Int, now: Int) -> Bool {
  opaque

  @is_in_guard(address) or @is_in_freed_slot(lane, address, now)
}

spec fn Pools.is_in_guard(self, address: Int) -> Bool {
  any guard in 0..=@budget { is_in_page(@page_bytes, address, 2 * guard) }
}

spec fn Pools.is_in_freed_slot(self, lane: Lane, address: Int, now: Int) -> Bool {
  any slot in 0..@budget {
    @freed_at(lane, slot) is some(at)
      and at <= now
      and is_in_page(@page_bytes, address, 2 * slot + 1)
  }
}
