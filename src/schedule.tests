import random
import ./dice { Dice }
import ./fixtures { at, site_of, workload_of }
import ./rows { for_each_lane }
import ./squad { Model }
import ./window { Overcrowded }
import ./workload { Site, Workload }
import ./worlds { random_policy, random_workload }

data Listed { time: Int, caller: Int, index: Int, freed: Int }

test "the windows have every sample that could get a slot, in order, and the rest are counted" {
  for seed in 0..200 {
    var rng = random.new(seed)
    workload = Workload { ..random_workload(edit rng), devices: rng.between(1, lanes) }
    sampling = random_policy(edit rng).sampling
    model = Model.new(workload, 4096)
    squad = Squad.new(model, Dice.new(seed), 0)
    samplers = workload.sites.map(site => Samplers.new(sampling, 1, site))
    opening = rng.below(model.end)

    var schedule = Schedule.new(squad, samplers, rng.between(1, 20))
    var listed = List.filled(lanes, List<Listed>())
    while schedule.next_window(Openings { boosted: [opening; lanes], others: [opening; lanes] }) {
      for step in 0..schedule.step_count {
        Samples { present, time, freed, .. } = schedule.samples(step)
        for_each_lane(present, lane => {
          (caller, index) = (schedule.caller(step, lane), schedule.index(step, lane))
          listed[lane].push(Listed { time: time[lane], caller, index, freed: freed[lane] })
        })
      }
    }

    var refused = 0, too_large = 0
    for lane in 0..squad.devices {
      var expected = List<Listed>()
      for caller, callers in squad.callers {
        stream = callers.streams.lane(model.sites[callers.site].shape, lane)
        (sampler, dice) = (samplers[callers.site].seen, callers.sampling_dice.lane(lane))
        var index = sampler.next(stream, 0, dice)
        while index < stream.count {
          time = stream.time(index)
          freed = min(time + stream.lifetime(index), model.end)
          too_large += Int(stream.size(index) > 4096)
          if time < opening or stream.size(index) > 4096 {
            refused += 1
          } else {
            expected.push(Listed { time, caller, index, freed })
          }

          index = sampler.next(stream, index + 1, dice)
        }
      }

      expect listed[lane] == expected.sorted_by(sample => sample.time)
    }

    expect listed[squad.devices..].all(samples => samples.is_empty())
    expect schedule.refusals().sampled == refused and schedule.refusals().too_large == too_large
  }
}

test "a burst that's too large for a window is refused" {
  site = Site { ..site_of(1 << 40), during: at(0) }
  workload = workload_of([site], micros: 9)
  model = Model.new(workload, 4096)
  squad = Squad.new(model, Dice.new(1), 0)
  samplers = [Samplers.new(:one_in(1), 1, site)]
  var schedule = Schedule.new(squad, samplers, 1)
  expect schedule.next_window(Openings {
    boosted: [0; lanes],
    others: [0; lanes],
  }) fails Overcrowded {}
}
