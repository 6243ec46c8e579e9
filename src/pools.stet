// The slot allocators of eight devices, side by side. Each lane hands out the slots that a Pool
// would. It's told when a block will be freed as the block is allocated, so a free takes no work.
part of pool

const slot_bits = 8

// Each allocation moves every slot in the queue, so a Pool is quicker for a larger budget.
pub const most_slots_in_rows = 1 << slot_bits

// When a slot will next be available, above the slot's number. That's at time 0 only if it has
// never been used. So in rising order, entries are in the order that their slots are handed out.
type Entry = Int where 0 <= it <= end_of_queue

const end_of_queue = 1 << 62

const last_slot = most_slots_in_rows - 1

// How many entries are moved in each pass of a loop.
const stride = 4

inline fn entry(time: Int, slot: Small) -> Entry { (time << slot_bits) + slot }

inline fn entry_time(of: Entry) -> Int { of >> slot_bits }

inline fn entry_slot(of: Entry) -> Small { of & last_slot }

pub type Pools {
  pub readonly page_bytes: PageBytes,
  pub readonly budget: Budget,
  quarantine: Small,
  reserve: Size,
  queue: List<[Entry; lanes]>,  // each slot's entry in rising order, and then `end_of_queue`
} where reserve <= budget < queue.size

// `reserve` is how many of the available slots are kept from the blocks that have to spare them.
pub fn Pools.new(
  page_bytes: PageBytes,
  budget: Budget,
  quarantine: Small,
  reserve: Budget,
) -> Pools {
  require budget <= most_slots_in_rows
  claim result.budget == budget
  tested claim result.is_sound()

  var queue = List<[Entry; lanes]>.filled(budget.round_up(stride) + 1, [end_of_queue; lanes])
  for slot in 0..budget { queue[slot] = [slot; lanes] }
  Pools { page_bytes, budget, quarantine, reserve: min(reserve, budget), queue }
}

// Returns the time from which a block could have a slot. No allocation can make that earlier.
pub inline fn Pools.opens_at(self, lane: Lane, spares_reserve: Bool) -> Int {
  entry_time(if spares_reserve { @queue[@reserve][lane] } else { @queue[0][lane] })
}

// The lanes whose blocks got slots, and those slots.
pub data Grants { granted: Mask, slots: Row }

// Offers a block in each `wanted` lane. It's allocated at `now`, and `freed` must be later.
pub inline fn Pools.allocate(
  edit self,
  now: Row,
  freed: Row,
  wanted: Mask,
  sparing: Mask,
) -> Grants {
  // No slot is lost, doubled or added, and one that's handed out was available.
  claim @budget == old @budget
  tested claim if (old self).is_sound()
      and every lane in 0..lanes { freed[lane] > now[lane] or not has_lane(wanted, lane) } {
    @is_sound() and every lane in 0..lanes {
      if has_lane(result.granted, lane) {
        (old self).is_available(lane, result.slots[lane], now[lane])
          and not @is_available(lane, result.slots[lane], freed[lane] + @quarantine - 1)
      } else if has_lane(wanted & ~sparing, lane) {
        every slot in 0..@budget { not @is_available(lane, slot, now[lane]) }
      } else {
        true
      }
    }
  }

  // Each step waits for the first entry of the last, so as little as possible depends on it.
  var latest = [-1; lanes], here: [Entry; lanes] = [0; lanes], deciding = [0; lanes]
  for lane in 0..lanes {
    latest[lane] = if has_lane(wanted, lane) { entry(now[lane], last_slot) } else { -1 }
    here[lane] = @queue[0][lane]
    deciding[lane] = if has_lane(sparing, lane) { @queue[@reserve][lane] } else { here[lane] }
  }

  // A lane that's refused gets the lowest entry, which leaves its queue as it is.
  granted = lanes_where(lane => deciding[lane] <= latest[lane])
  var added: [Entry; lanes] = [0; lanes], slots: Row = [0; lanes]
  for lane in 0..lanes {
    slots[lane] = entry_slot(here[lane])
    next_turn = entry(freed[lane] + @quarantine, slots[lane])
    added[lane] = if deciding[lane] <= latest[lane] { next_turn } else { 0 }
  }

  // This drops the first entry and sorts in the new one, with no branch.
  var first = 0
  while first + stride < @queue.size {
    edit rows = @queue[first..first + stride + 1]
    for place in 0..stride {
      var next: [Entry; lanes] = [0; lanes], moved: [Entry; lanes] = [0; lanes]
      for lane in 0..lanes { next[lane] = rows[place + 1][lane] }
      for lane in 0..lanes { moved[lane] = min(next[lane], max(here[lane], added[lane])) }
      for lane in 0..lanes { rows[place][lane] = moved[lane] }
      for lane in 0..lanes { here[lane] = next[lane] }
    }

    first += stride
  }

  Grants { granted, slots }
}

// Returns how many of a device's slots have ever held a block.
pub fn Pools.slots_used(self, lane: Lane) -> Size {
  claim result <= @budget

  @queue[..@budget].count(row => entry_time(row[lane]) > 0)
}

// Says what happens when a device's program touches this address at `now`, which mustn't be before
// its latest allocation.
pub fn Pools.touch(self, lane: Lane, address: Int, now: Micros) -> Touch {
  tested claim if @is_sound() {
    (result is :faults(_)) == (@is_in_guard(address) or @is_in_freed_slot(lane, address, now))
  }

  touch_pages(@page_bytes, @budget, address, slot => {
    // Bugs mostly touch slots that were handed out lately, which are near the back.
    row = @queue[..@budget].last_where(row => entry_slot(row[lane]) == slot)
      else panic("slots stay queued")
    available = entry_time(row[lane])
    freed = available - @quarantine
    if available == 0 { none } else if freed <= now { :freed(freed) } else { :live }
  })
}

// Each lane's queue is in order, and has each slot of the budget once.
spec fn Pools.is_sound(self) -> Bool {
  @budget <= most_slots_in_rows
    and @queue.size == @budget.round_up(stride) + 1
    and every lane in 0..lanes {
      spec entries = @queue.map(row => row[lane])
      entries.is_sorted()
        and entries[@budget] == end_of_queue
        and entries[..@budget].map(of => Int(entry_slot(of))).sorted()
          == List.filled_by(@budget, slot => slot)
    }
}

spec fn Pools.is_available(self, lane: Lane, slot: Int, now: Int) -> Bool {
  any row in @queue[..@budget] {
    entry_slot(row[lane]) == slot and entry_time(row[lane]) <= now
  }
}

spec fn Pools.is_in_guard(self, address: Int) -> Bool {
  any guard in 0..=@budget {
    2 * guard * @page_bytes <= address < (2 * guard + 1) * @page_bytes
  }
}

spec fn Pools.is_in_freed_slot(self, lane: Lane, address: Int, now: Int) -> Bool {
  any row in @queue[..@budget] {
    spec start = (2 * entry_slot(row[lane]) + 1) * @page_bytes
    0 < entry_time(row[lane]) <= now + @quarantine and start <= address < start + @page_bytes
  }
}
