// What became of one bug's occurrences under one policy.
import ./pool { Fault, Micros, Touch }

pub type Total = Int where it >= 0

// Why an occurrence was missed. It gets the first of these that applies.
pub table Miss   | heading: Str {
  not_sampled    | "not sampled"
  too_large      | "too large"  // The block doesn't fit in a page.
  no_slot        | "no slot"
  short_of_guard | "short"      // The access stayed in its own slot, through the edge or alignment.
  past_guard     | "jumped"     // It jumped over the guard, and landed where nothing traps.
  run_ended      | "run ended"  // The access was still to come at the end, or at a crash.
  slot_reused    | "reused"     // By then, another block was live in the slot.
}

// One device's verdicts so far.
pub type Ledger {
  at_guard: Total = 0,
  in_freed_slot: Total = 0,
  misses: [Total; 7] = [0; 7],
  first_catch: Micros? = none,
}

pub fn Ledger.new() -> Ledger {
  claim result.catches() == 0 and result.verdicts() == 0

  Ledger {}
}

pub fn Ledger.caught(self) -> Int { @at_guard + @in_freed_slot }

pub spec fn Ledger.catches(self) -> Int { @at_guard + @in_freed_slot }

pub spec fn Ledger.verdicts(self) -> Int { @catches() + @misses.sum() }

// Since `before`, it has had this many verdicts, and one of them was a catch or none was.
pub spec fn Ledger.has_gained(self, before: Ledger, verdicts: Int, is_caught: Bool) -> Bool {
  @verdicts() == before.verdicts() + verdicts and @catches() == before.catches() + Int(is_caught)
}

fn Ledger.record_catch(edit self, fault: Fault, time: Micros) {
  claim @has_gained(old self, 1, true)

  match fault.page {
    :guard => @at_guard += 1
    :freed_slot => @in_freed_slot += 1
  }

  @first_catch = earlier(@first_catch, time)
}

pub fn Ledger.record_misses(edit self, reason: Miss, count: Total) {
  claim @has_gained(old self, count, false)

  @misses[Int(reason)] += count
}

// Takes back misses that were counted in advance.
pub fn Ledger.withdraw_misses(edit self, reason: Miss, count: Total) {
  claim @has_gained(old self, -count, false)

  @misses[Int(reason)] -= count
}

// Gives an access its verdict. `in_own_slot` is the reason for a miss if it lands in its block's
// slot while that's live.
pub fn Ledger.record_touch(
  edit self,
  touch: Touch,
  own_slot: Size,
  in_own_slot: Miss,
  time: Micros,
) {
  claim @has_gained(old self, 1, touch is :faults(_))

  match touch {
    :faults(fault) => @record_catch(fault, time)
    :live_slot(slot) if slot == own_slot => @record_misses(in_own_slot, 1)
    :live_slot(_) | :elsewhere => @record_misses(:past_guard, 1)
  }
}

// `planted` comes from the workload, and not from the simulation whose verdicts it checks.
pub fn Ledger.close(self, planted: Total) -> Outcomes {
  claim result.planted == planted and result.caught() == @catches() and @verdicts() == planted

  if @caught() + @misses.sum() != planted { panic("each occurrence gets exactly one verdict") }
  Outcomes {
    planted,
    at_guard: @at_guard,
    in_freed_slot: @in_freed_slot,
    misses: @misses,
    devices: Int(@caught() > 0),
    first_catch: @first_catch,
  }
}

// The verdicts from any number of devices that have finished.
pub type Outcomes {
  pub readonly planted: Total = 0,
  pub readonly at_guard: Total = 0,
  pub readonly in_freed_slot: Total = 0,
  misses: [Total; 7] = [0; 7],
  pub readonly devices: Total = 0,  // that caught it
  pub readonly first_catch: Micros? = none,
}
  claim @planted == @at_guard + @in_freed_slot + @misses.sum()

pub fn Outcomes.new() -> Outcomes { Outcomes {} }

pub fn Outcomes.caught(self) -> Int { @at_guard + @in_freed_slot }

pub fn Outcomes.missed(self) -> Int {
  claim @caught() + result == @planted

  @misses.sum()
}

pub fn Outcomes.missed_as(self, reason: Miss) -> Int { @misses[Int(reason)] }

pub fn Outcomes.add(edit self, other: Outcomes) {
  claim @planted == old @planted + other.planted
  claim @caught() == (old self).caught() + other.caught()

  @planted += other.planted
  @at_guard += other.at_guard
  @in_freed_slot += other.in_freed_slot
  for reason, count in other.misses { @misses[reason] += count }
  @devices += other.devices
  @first_catch = earlier(@first_catch, other.first_catch)
}

fn earlier(a: Micros?, b: Micros?) -> Micros? {
  if a is some(first) and b is some(second) { min(first, second) } else { a else b }
}
