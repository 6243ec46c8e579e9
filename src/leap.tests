import random
import ./dice { Dice }
import ./policy { Sampling }
import ./ranges { Amounts, Time, Times }
import ./squad { Model, Squad }
import ./workload { Bug, Site, Workload }

test "a leap counts what a sampler finds, and leaves every bug to the exact code" {
  for seed in 0..60 {
    var rng = random.new(seed)
    bug = Bug { name: "bug", one_in: 50, access: :overflow(Amounts { low: 1, high: 1 }) }
    site = Site {
      name: "site",
      allocations: Amounts { low: 30_000, high: 30_000 },
      during: none,
      size: Amounts { low: 1, high: [100, 6000][rng.below(2)] },
      lifetime: Times { low: 1, high: 1 },
      bugs: if rng.chance(0.5) { [bug] } else { [] },
    }

    workload = Workload { name: "app", devices: 1, duration: Time { micros: 99 }, sites: [site] }
    model = Model.new(workload, 4096)
    squad = Squad.new(model, Dice.new(seed), 0)
    rarity = rng.between(1, 6)
    sampling: Sampling = if rng.chance(0.5) {
      :one_in(rarity)
    } else {
      :per_bytes(rarity * site.size.high)
    }

    (samplers, is_boosted) = (Samplers.new(sampling, 2, site), rng.chance(0.5))
    dice = squad.callers[0].sampling_dice
    chain = Chain {
      site: model.sites[0],
      samplers,
      is_boosted,
      callers: squad.callers[0].repeat(0),
    }

    (sampler, stream) = (samplers.pick(is_boosted), squad.stream(0, 0))
    first = sampler.candidate(rng.below(100), stream.count, dice.lane(0))
    limit = min(rng.between(first + shortest_leap(sampler), 40_000), stream.count)
    leap = chain.leap(first, limit) else panic("a guess is almost never wrong")
    expect leap.next > limit - most_rows * lanes

    var index = first, sampled = 0, too_large = 0, unsure = 0
    left = Set.of(leap.unsure)
    while index < leap.next {
      if left.has(index) {
        unsure += 1
      } else if sampler.keeps(stream, index, dice.lane(0)) {
        expect site.bugs.is_empty() or stream.occurrence(0, index) is none
        sampled += 1
        too_large += Int(stream.size(index) > 4096)
      }

      index = sampler.candidate(index + 1, stream.count, dice.lane(0))
    }

    expect (leap.next, leap.sampled, leap.too_large) == (index, sampled, too_large)
    expect leap.unsure.size == unsure
  }
}
