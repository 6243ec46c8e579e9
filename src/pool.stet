// One device's guarded slots. Each slot is a page with a guard page on either side:
//
//     page   0       1        2       3        4
//            guard | slot 0 | guard | slot 1 | guard ...
//
// Addresses count from the start of the first guard. A freed slot stays inaccessible until it's
// reused, and the one that was freed longest ago is reused first.
part pools, proofs/pool, proofs/pools

import ./rows { Lane, Mask, Row, Small, has_lane, lanes, lanes_where }

// A time since the device started, or a length of time. The limit is that of a Duration.
pub type Micros = Int where 0 <= it <= 1 << 60

pub type Budget = Int where 0 <= it < 1 << 32, "must be 0 to 4294967295"

pub type PageBytes = Int
  where 4096 <= it <= 65536 and it.is_power_of_two(), "must be a power of two from 4096 to 65536"

pub type Alignment = Int
  where 1 <= it <= 4096 and it.is_power_of_two(), "must be a power of two from 1 to 4096"

// What a pool has to keep to.
pub data Limits { page_bytes: PageBytes, budget: Budget, quarantine: Micros }

// The guard that a block is put against: the one below its first byte, or above its last.
pub type Edge = left | right

pub data Block { slot: Size, address: Int }

pub fn Block.new(
  page_bytes: PageBytes,
  slot: Budget,
  size: Int,
  alignment: Alignment,
  edge: Edge,
) -> Block {
  require 1 <= size <= page_bytes
  claim result.is_placed(page_bytes, size, alignment, edge) and result.slot == slot

  offset = match edge {
    :left => 0
    :right => (page_bytes - size) & ~(alignment - 1)
  }

  Block { slot, address: (2 * slot + 1) * page_bytes + offset }
}

// The block is aligned and inside its slot, and as near to its guard as that allows.
pub spec fn Block.is_placed(
  self,
  page_bytes: Int,
  size: Int,
  alignment: Alignment,
  edge: Edge,
) -> Bool {
  below = @address - (2 * @slot + 1) * page_bytes
  above = page_bytes - below - size
  below >= 0
    and above >= 0
    and below % alignment == 0
    and if edge is :left { below == 0 } else { above < alignment }
}

// What an access to an address does.
pub type Touch = faults(Fault) | live_slot(Size) | elsewhere

// An access trapped. Only a touch makes one, and nothing is counted as caught without one.
pub check Fault { pub page: Inaccessible }
pub type Inaccessible = guard | freed_slot

type Slot = live | freed(at: Micros)

// A slot is added when it's first needed, so a large budget costs nothing until it's used.
pub type Pool {
  pub readonly page_bytes: PageBytes,
  pub readonly budget: Budget,
  quarantine: Micros,
  pub readonly now: Micros = 0,
  slots: List<Slot> = [],
  freed: Deque<Size> = Deque(),
}
  // No more slots exist than the budget allows, whether they're live or in quarantine.
  claim @slots.size <= @budget

  // The queue has each freed slot once, oldest first, and no live one.
  claim every i in 0..@freed.size { @freed[i] < @slots.size and @slots[@freed[i]] is :freed(_) }
  claim every i in 0..@freed.size {
    every j in 0..i {
      @freed[j] != @freed[i] and freed_at(@slots, @freed[j]) <= freed_at(@slots, @freed[i])
    }
  }
  claim every slot, state in @slots {
    if state is :freed(at) { at <= @now and @freed.has(slot) }
  }

pub fn Pool.new(page_bytes: PageBytes, budget: Budget, quarantine: Micros) -> Pool {
  claim result.limits() == Limits { page_bytes, budget, quarantine } and result.slots.is_empty()

  Pool { page_bytes, budget, quarantine }
}

pub fn Pool.limits(self) -> Limits {
  Limits { page_bytes: @page_bytes, budget: @budget, quarantine: @quarantine }
}

pub fn Pool.advance(edit self, now: Micros) {
  require now >= @now

  @now = now
}

// Returns how many slots have ever held a block.
pub fn Pool.slots_used(self) -> Size {
  claim result == @slots.size and result <= @budget

  @slots.size
}

// Whether a block could have a slot now, and leave `spare` others available.
pub fn Pool.has_room(self, spare: Budget) -> Bool {
  claim result == (@available() > spare)

  proof rested_slots_come_first(self)
  unused = @budget - @slots.size
  spare < unused or (@freed.get(spare - unused) is some(slot) and @has_served_quarantine(slot))
}

// Puts a block in a slot, or returns none if each is live or still in quarantine.
pub fn Pool.allocate(edit self, size: Int, alignment: Alignment, edge: Edge) -> Block? {
  require 1 <= size <= @page_bytes

  claim if result is some(block) { (old self).is_available(block.slot) and @is_live(block.slot) }
  claim if result is none {
    identical(self, old self) and every slot in 0..@budget { not @is_available(slot) }
  }

  claim every slot, state in old @slots { result?.slot == slot or @slots[slot] == state }
  claim @limits() == (old self).limits()
  claim if result is some(block) { block.is_placed(@page_bytes, size, alignment, edge) }

  Block.new(@page_bytes, try @take_slot(), size, alignment, edge)
}

fn Pool.take_slot(edit self) -> Size? {
  if @slots.size < @budget {
    @slots.push(:live)
    return @slots.size - 1
  }

  oldest = try @freed.first()
  if not @has_served_quarantine(oldest) {
    // Every other freed slot was freed later, so it's still in quarantine too.
    prove every i in 0..@freed.size { not @is_available(@freed[i]) }
    return none
  }

  @freed.pop_front()
  prove every i in 0..@freed.size { @freed[i] == (old @freed)[i + 1] }
  @slots[oldest] = :live
  oldest
}

fn Pool.has_served_quarantine(self, slot: Size) -> Bool {
  @slots[slot] is :freed(at) and @now - at >= @quarantine
}

pub fn Pool.free(edit self, slot: Size) {
  require slot < @slots.size, @slots[slot] is :live

  claim @slots[slot] == :freed(@now)
  claim every other, state in old @slots { other == slot or @slots[other] == state }

  @slots[slot] = :freed(@now)
  @freed.push_back(slot)
}

// Says what happens when the program reads or writes the byte at this address.
pub fn Pool.touch(self, address: Int) -> Touch {
  claim (result is :faults(_)) == @traps(address)

  touch_pages(@page_bytes, @budget, address, slot => @slots.get(slot))
}

// `state_of` returns none for a slot that has never been used.
inline fn touch_pages(
  page_bytes: PageBytes,
  budget: Budget,
  address: Int,
  state_of: fn(Size) -> Slot?,
) -> Touch {
  if address < 0 { return :elsewhere }
  page = address / page_bytes
  slot = page / 2
  prove is_in_page(page_bytes, address, page)
  prove every other in 0..=2 * budget { is_in_page(page_bytes, address, other) == (other == page) }
  prove page == 2 * slot or page == 2 * slot + 1
  if page > 2 * budget { return :elsewhere }
  if page % 2 == 0 { return :faults(Fault { page: :guard }) }

  match state_of(slot) else return :elsewhere {
    :live => :live_slot(slot)
    :freed(_) => :faults(Fault { page: :freed_slot })
  }
}

spec fn Pool.is_live(self, slot: Int) -> Bool { 0 <= slot < @slots.size and @slots[slot] is :live }

// The slot is within the budget, and has never been used or was freed a whole quarantine ago.
spec fn Pool.is_available(self, slot: Int) -> Bool {
  0 <= slot < @budget
    and (slot >= @slots.size or (@slots[slot] is :freed(at) and at + @quarantine <= @now))
}

pub spec fn Pool.available(self) -> Int {
  range_list(0, @budget).count(slot => @is_available(slot))
}

spec fn is_in_page(page_bytes: Int, address: Int, page: Int) -> Bool {
  page * page_bytes <= address < (page + 1) * page_bytes
}

pub spec fn Pool.traps(self, address: Int) -> Bool {
  opaque

  @is_in_guard(address) or @is_in_freed_slot(address)
}

spec fn Pool.is_in_guard(self, address: Int) -> Bool {
  any guard in 0..=@budget { is_in_page(@page_bytes, address, 2 * guard) }
}

spec fn Pool.is_in_freed_slot(self, address: Int) -> Bool {
  any slot, state in @slots {
    state is :freed(_) and is_in_page(@page_bytes, address, 2 * slot + 1)
  }
}

spec fn freed_at(slots: [Slot], slot: Int) -> Int {
  if 0 <= slot < slots.size and slots[slot] is :freed(at) { at } else { 0 }
}
