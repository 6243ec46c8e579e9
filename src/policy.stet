// A policy decides which allocations ask for a slot, and which guard each is put against.
import ./dice { Dice }
import ./pool { Budget, Edge, Limits, PageBytes }
import ./ranges { Amount, Positive, Time }
import ./workload { Site, Stream }

// A call site is unseen on a device until one of its blocks has been guarded there.
pub data Policy {
  name: Text,
  slots: Budget,
  quarantine: Time,
  sampling: Sampling,
  edge: EdgeChoice = :random,
  unseen_boost: Positive = 1,  // multiplies an unseen site's chance of being sampled
  unseen_reserve: Budget = 0,  // the last available slots, which only an unseen site may take
  on_catch: OnCatch = :continue,
}

// A device that crashes stops at its first catch, and doesn't restart.
pub type OnCatch = continue | crash

pub fn Policy.has_boost(self) -> Bool { @unseen_boost > 1 }

pub fn Policy.limits(self, page_bytes: PageBytes) -> Limits {
  Limits { page_bytes, budget: @slots, quarantine: @quarantine.micros }
}

// A pool with these limits is the one that the policy asks for, in a plan with this page size.
pub spec fn Policy.asks_for(self, limits: Limits, page_bytes: Int) -> Bool {
  limits.budget == @slots
    and limits.quarantine == @quarantine.micros
    and limits.page_bytes == page_bytes
}

// Each allocation is sampled independently, with a chance of 1/n, or of its size over n.
pub type Sampling = one_in(Positive) | per_bytes(Positive)

pub type EdgeChoice = left | right | random | alternate

// `guarded` counts the blocks that this call site has had guarded before, on this device.
pub fn EdgeChoice.pick(self, guarded: Int, dice: Dice) -> Edge {
  match self {
    :left => :left
    :right => :right
    :random => if dice.below(2) == 0 { :right } else { :left }
    :alternate => if guarded % 2 == 0 { :right } else { :left }
  }
}

// Finds one site's samples without visiting the allocations between them. It jumps to the next
// candidate at the rate of the site's largest size, and if size matters, turns down a smaller block
// often enough to give it its own chance.
pub type Sampler {
  pub readonly sampling: Sampling,
  pub readonly boost: Positive,
  pub readonly top_chance: F64,
  pub readonly gap_scale: F64,
}

pub fn Sampler.new(sampling: Sampling, boost: Positive, site: Site) -> Sampler {
  top_chance = sampling.chance(boost, site.size.high)
  gap_scale = if top_chance < 1.0 { 1.0 / (-top_chance).log1p() } else { 0.0 }
  Sampler { sampling, boost, top_chance, gap_scale }
}

fn Sampling.chance(self, boost: Positive, size: Positive) -> F64 {
  match self {
    :one_in(n) => min(F64(boost) / F64(n), 1.0)
    :per_bytes(n) => min(F64(boost) * F64(size) / F64(n), 1.0)
  }
}

// Returns the first sampled allocation at or after `start`, or the stream's count if there's none.
pub fn Sampler.next(self, stream: Stream, start: Amount, dice: Dice) -> Amount {
  require start <= stream.count
  claim start <= result <= stream.count

  var index = start
  loop {
    index = @candidate(index, stream.count, dice)
    if index == stream.count or @keeps(stream, index, dice) { return index }
    index += 1
  }
}

// Returns the first candidate at or after `start`, or `count` if there's none.
pub fn Sampler.candidate(self, start: Amount, count: Amount, dice: Dice) -> Amount {
  require start <= count
  claim start <= result <= count

  // The number of allocations to pass over has a geometric distribution.
  start + (dice.at(2 * start).fraction().ln() * @gap_scale).to_int_clamped(0, count - start)
}

// A quick test, which is true only if `candidate` would return `count`. For any fraction, -ln is at
// least 1 minus the fraction, and the margin is far more than rounding needs.
pub inline fn Sampler.surely_has_none(self, start: Amount, count: Amount, dice: Dice) -> Bool {
  (dice.at(2 * start).fraction() - 1.0) * @gap_scale * 0.999 >= F64(count - start)
}

// Whether a candidate is a sample.
pub fn Sampler.keeps(self, stream: Stream, index: Amount, dice: Dice) -> Bool {
  match @sampling {
    :one_in(_) => true
    :per_bytes(_) => dice.at(2 * index + 1).fraction() * @top_chance
      <= @sampling.chance(@boost, stream.size(index))
  }
}
