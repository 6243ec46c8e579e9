// Why one lane's queue of entries stays true to the times at which its slots are freed.
part of pool

// One lane of the queue.
spec fn column(queue: [[Entry; lanes]], lane: Int) -> [Int] {
  require 0 <= lane < lanes
  claim result.size == queue.size
  claim every place in 0..queue.size { result[place] == queue[place][lane] }

  queue.map(row => Int(row[lane]))
}

spec fn never_used(slots: Int) -> [Int?] { range_list(0, slots).map(_ => none) }

// The entry of a slot whose latest block is freed at this time.
spec fn entry_of(freed: Int?, slot: Int, quarantine: Int) -> Int {
  if freed is some(at) {
    (at + min(quarantine, longest_wait)) * most_slots_in_rows + slot
  } else {
    slot
  }
}

// The queue has each slot's entry once, in rising order, and then only `end_of_queue`.
spec fn is_queue(entries: [Int], frees: [Int?], quarantine: Int) -> Bool {
  opaque

  frees.size < entries.size
    and frees.size <= most_slots_in_rows
    and quarantine >= 0
    and (every freed in frees {
      if freed is some(at) { 0 < at < 1 << 52 }
    })
    and (every place in frees.size..entries.size { entries[place] == end_of_queue })
    and (every later in 0..frees.size {
      every place in 0..later { entries[place] < entries[later] }
    })
    and (every place in 0..frees.size {
      spec slot = entries[place] % most_slots_in_rows
      0 <= slot < frees.size and entries[place] == entry_of(frees[slot], slot, quarantine)
    })
    and (every slot, freed in frees {
      any place in 0..frees.size { entries[place] == entry_of(freed, slot, quarantine) }
    })
}

// What `replace_first` does to one lane.
spec fn is_shifted(before: [Int], added: Int, after: [Int]) -> Bool {
  after.size == before.size and every place in 0..before.size {
    after[place]
      == if place + 1 < before.size {
        min(before[place + 1], max(before[place], added))
      } else {
        before[place]
      }
  }
}

// The same in every lane, for the places before `done`.
spec fn is_shifted_up_to(
  before: [[Entry; lanes]],
  added: [Entry; lanes],
  after: [[Entry; lanes]],
  done: Int,
) -> Bool {
  after.size == before.size and done < before.size and every place in 0..before.size {
    every lane in 0..lanes {
      after[place][lane]
        == if place < done {
          min(before[place + 1][lane], max(before[place][lane], added[lane]))
        } else {
          before[place][lane]
        }
    }
  }
}

// If any entry's time has come, the first slot is available.
proof fn first_is_available(entries: [Int], frees: [Int?], quarantine: Int, place: Int, now: Int) {
  require is_queue(entries, frees, quarantine), 0 <= place <= frees.size, 0 <= now < 1 << 52

  spec latest = now * most_slots_in_rows + last_slot
  spec first = entries[0] % most_slots_in_rows
  claim if entries[place] <= latest {
    entries[0] <= latest and 0 <= first < frees.size and is_rested(frees[first], quarantine, now)
  }
}

// An entry's time has come exactly when more slots are available than there are entries before it.
proof fn place_counts_available(
  entries: [Int],
  frees: [Int?],
  quarantine: Int,
  place: Int,
  now: Int,
) {
  require is_queue(entries, frees, quarantine), 0 <= place <= frees.size, 0 <= now < 1 << 52

  spec latest = now * most_slots_in_rows + last_slot
  claim (entries[place] <= latest) == (count_rested(frees, quarantine, now) > place)

  // The available slots are those of the entries before the first that's still waiting.
  spec waiting = entries.find_where(of => of > latest) else frees.size

  spec listed = range_list(0, waiting).map(other => entries[other] % most_slots_in_rows)

  count_by_listing(
    frees.size,
    slot => 0 <= slot < frees.size and is_rested(frees[slot], quarantine, now),
    listed,
  )
}

proof fn first_queue(entries: [Int], frees: [Int?], quarantine: Int) {
  require frees.size < entries.size, frees.size <= most_slots_in_rows, quarantine >= 0
  require every freed in frees { freed is none }
  require every place, of in entries {
    of == if place < frees.size { place } else { end_of_queue }
  }

  claim is_queue(entries, frees, quarantine)
}

proof fn refusal_keeps_queue(before: [Int], after: [Int], frees: [Int?], quarantine: Int) {
  require is_queue(before, frees, quarantine), is_shifted(before, 0, after)
  claim after == before
}

proof fn grant_keeps_queue(
  before: [Int],
  after: [Int],
  frees: [Int?],
  quarantine: Int,
  slot: Int,
  freed: Int,
) {
  require is_queue(before, frees, quarantine), frees.size > 0, 0 < freed < 1 << 52
  require slot == before[0] % most_slots_in_rows, before[0] < entry_of(freed, slot, quarantine)
  require is_shifted(before, entry_of(freed, slot, quarantine), after)
  claim 0 <= slot < frees.size and is_queue(after, frees.with_item_at(slot, freed), quarantine)

  spec added = entry_of(freed, slot, quarantine)
  spec size = frees.size
  prove every place in 0..size { before[place] < end_of_queue and before[place] != added }

  // The added entry goes in front of the first that's larger, and those before it move up.
  spec larger = before.find_where(of => of > added) else size
  prove 1 <= larger <= size
  prove every place in 0..before.size {
    after[place]
      == if place < larger - 1 {
        before[place + 1]
      } else if place == larger - 1 {
        added
      } else {
        before[place]
      }
  }
}
