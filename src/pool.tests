import random

fn faults_in(pool: Pool, address: Int) -> Inaccessible? {
  if pool.touch(address) is :faults(fault) { fault.page } else { none }
}

fn Pool.place(edit self, size: Int, alignment: Alignment, edge: Edge) -> Block {
  @allocate(size, alignment, edge) else panic("the test has left a slot available")
}

test "a block on the left has a guard just below it, and none above" {
  var pool = Pool.new(4096, 1, 0)
  block = pool.place(32, 16, :left)
  expect block == Block { slot: 0, address: 4096 }
  expect faults_in(pool, block.address - 1) == :guard
  expect pool.touch(block.address + 32) is :live_slot(0)
}

test "alignment leaves a gap between a block on the right and its guard" {
  var pool = Pool.new(4096, 2, 0)
  aligned = pool.place(20, 16, :right)
  expect pool.touch(aligned.address + 31) is :live_slot(0)
  expect faults_in(pool, aligned.address + 32) == :guard

  exact = pool.place(20, 1, :right)
  expect faults_in(pool, exact.address + 20) == :guard
}

test "a block that fills its page touches both guards" {
  page_bytes = each(4096, 16384)
  var pool = Pool.new(page_bytes, 1, 0)
  block = pool.place(page_bytes, 16, each(Edge.all))
  expect faults_in(pool, block.address - 1) == :guard
  expect faults_in(pool, block.address + page_bytes) == :guard
}

test "nothing traps outside the pool, or in a slot that was never used" {
  pool = Pool.new(4096, 2, 0)
  expect pool.touch(each(-1, 4096, 3 * 4096, 5 * 4096, 6 * 4096)) is :elsewhere
  expect faults_in(pool, each(0, 4095, 2 * 4096, 5 * 4096 - 1)) == :guard
}

test "a freed slot is unavailable for its quarantine, and traps until it's reused" {
  var pool = Pool.new(4096, 1, 100)
  block = pool.place(8, 8, :left)
  expect pool.allocate(8, 8, :left) is none

  pool.advance(10)
  pool.free(block.slot)
  pool.advance(109)
  expect pool.allocate(8, 8, :left) is none

  pool.advance(110)
  expect faults_in(pool, block.address) == :freed_slot
  expect pool.allocate(8, 8, :left) == block
  expect pool.touch(block.address) is :live_slot(0)
}

test "unused slots go first, and then the one that was freed longest ago" {
  var pool = Pool.new(4096, 3, 0)
  for _ in 0..2 { _ = pool.place(8, 8, :left) }
  pool.free(1)
  pool.free(0)
  for slot in [2, 1, 0] { expect pool.place(8, 8, :left).slot == slot }
}

test "a spare slot has to be unused, or out of quarantine" {
  var pool = Pool.new(4096, 3, 10)
  expect pool.has_room(2) and not pool.has_room(3)

  for _ in 0..2 { _ = pool.place(8, 8, :left) }
  pool.free(0)
  expect pool.has_room(0) and not pool.has_room(1)

  pool.advance(10)
  pool.free(1)
  expect pool.has_room(1) and not pool.has_room(2)
}

test "a budget of nothing guards nothing" {
  var pool = Pool.new(4096, 0, 0)
  expect pool.allocate(8, 8, :left) is none
}

// A Pool, with the frees that it's due, as times and slots.
type Device { pool: Pool, frees: List<(Micros, Size)> = [] }

fn Device.advance(edit self, now: Micros) {
  for (time, slot) in @frees.sorted() {
    if time > now { break }
    @pool.advance(time)
    @pool.free(slot)
  }

  @frees.retain(((time, _)) => time > now)
  @pool.advance(now)
}

fn describe(touch: Touch) -> Text {
  match touch {
    :faults(fault) => "fault in {fault.page}"
    :live_slot(slot) => "live slot {slot}"
    :elsewhere => "elsewhere"
  }
}

test "each lane of a row of pools does what a pool does" {
  for seed in 0..200 {
    var rng = random.new(seed)
    budget = if seed == 0 { most_slots_in_rows } else { rng.below(7) }
    (quarantine, reserve) = (rng.below(6), rng.below(4))
    var pools = Pools.new(4096, budget, quarantine, reserve)
    var devices = List.filled_by(lanes, _ => Device { pool: Pool.new(4096, budget, quarantine) })
    var now: Row = [0; lanes], freed: Row = [0; lanes]
    for _ in 0..20 + 4 * budget {
      for lane in 0..lanes {
        now[lane] += rng.below(3)
        freed[lane] = now[lane] + rng.between(1, 12)
      }

      (wanted, sparing) = (u64(rng.below(1 << lanes)), u64(rng.below(1 << lanes)))
      grants = pools.allocate(now, freed, wanted, sparing)
      for lane, edit device in devices {
        device.advance(now[lane])
        spare = if has_lane(sparing, lane) { reserve } else { 0 }
        is_granted = has_lane(wanted, lane) and device.pool.has_room(spare)
        expect has_lane(grants.granted, lane) == is_granted
        if is_granted {
          expect grants.slots[lane] == device.pool.place(8, 8, :left).slot
          device.frees.push((freed[lane], grants.slots[lane]))
        }

        address = rng.between(-4096, (2 * budget + 2) * 4096)
        expect describe(pools.touch(lane, address, now[lane]))
          == describe(device.pool.touch(address))
        expect pools.slots_used(lane) == device.pool.slots_used()
      }
    }
  }
}
