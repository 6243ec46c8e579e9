// Why one look at a pool's queue says how many of its slots are available.
part of pool

proof fn rested_slots_come_first(pool: Pool) {
  spec rested = pool.available() - (pool.budget - pool.slots.size)
  claim 0 <= rested <= pool.freed.size
  claim every i in 0..pool.freed.size { pool.is_available(pool.freed[i]) == (i < rested) }

  spec queue = range_list(0, pool.freed.size).map(i => Int(pool.freed[i]))
  spec waiting = queue.find_where(slot => not pool.is_available(slot)) else queue.size
  prove every i in 0..queue.size { queue[i] == pool.freed[i] }
  count_by_listing(pool.slots.size, slot => pool.is_available(slot), queue[..waiting])
  prove range_list(pool.slots.size, pool.budget).count(slot => pool.is_available(slot))
    == pool.budget - pool.slots.size
}

// A list that has just the numbers that pass a test, once each, counts them.
proof fn count_by_listing(limit: Int, passes: fn(Int) -> Bool, listed: [Int]) {
  require limit >= 0, listed.all_distinct(number => number)
  require every number in listed { 0 <= number < limit and passes(number) }
  require every number in 0..limit { not passes(number) or listed.has(number) }
  claim range_list(0, limit).count(passes) == listed.size

  spec passing = range_list(0, limit).filter(passes)
  prove every number in listed { passing.has(number) } by {
    prove range_list(0, limit)[number] == number
  }

  pigeonhole(listed, number => number, passing)
  pigeonhole(passing, number => number, listed)
}
