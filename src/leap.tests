import random
import ./dice { Dice }
import ./fixtures { off_by_one, site_of, workload_of }
import ./policy { Sampling }
import ./ranges { Amounts }
import ./squad { Model, Squad }
import ./workload { Bug, Site }

test "a leap counts what a sampler finds, and leaves every bug to the exact code" {
  for seed in 0..60 {
    var rng = random.new(seed)
    bug = Bug { ..off_by_one, one_in: 50 }
    site = Site {
      ..site_of(30_000),
      size: Amounts { low: 1, high: [100, 6000][rng.below(2)] },
      bugs: if rng.chance(0.5) { [bug] } else { [] },
    }

    workload = workload_of([site], micros: 99)
    model = Model.new(workload, 4096)
    squad = Squad.new(model, Dice.new(seed), 0)
    rarity = rng.between(1, 6)
    sampling: Sampling = if rng.chance(0.5) {
      :one_in(rarity)
    } else {
      :per_bytes(rarity * site.size.high)
    }

    (samplers, is_boosted) = (Samplers.new(sampling, 2, site), rng.chance(0.5))
    dice = squad.callers[0].sampling_dice
    chain = Chain {
      site: model.sites[0],
      samplers,
      is_boosted,
      callers: squad.callers[0].repeat(0),
    }

    (sampler, stream) = (samplers.pick(is_boosted), squad.stream(0, 0))
    first = sampler.candidate(rng.below(100), stream.count, dice.lane(0))
    limit = min(rng.between(first + shortest_leap(sampler), 40_000), stream.count)
    leap = chain.leap(first, limit) else panic("a guess is almost never wrong")
    expect leap.next > limit - most_rows * lanes

    var index = first, sampled = 0, too_large = 0, unsure = 0
    left = Set.of(leap.unsure)
    while index < leap.next {
      if left.has(index) {
        unsure += 1
      } else if sampler.keeps(stream, index, dice.lane(0)) {
        expect site.bugs.is_empty() or stream.occurrence(0, index) is none
        sampled += 1
        too_large += Int(stream.size(index) > 4096)
      }

      index = sampler.candidate(index + 1, stream.count, dice.lane(0))
    }

    expect (leap.next, leap.sampled, leap.too_large) == (index, sampled, too_large)
    expect leap.unsure.size == unsure
  }
}
