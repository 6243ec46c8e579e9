// Sorts a plan's policies into groups that get the same samples, so that those are found once.
import ./policy { EdgeChoice, Policy, Sampling }
import ./pool { Micros, most_slots_in_rows }
import ./rows { Small, lanes }
import ./samplers { Samplers }
import ./schedule { Schedule, suits_squads }
import ./squad { Model, Squad }
import ./totals { Totals }
import ./trial { Trial }
import ./window { Openings }
import ./workload { Workload }

pub type Group { samplers: List<Samplers>, setups: List<Setup> }

// Policies that differ at most in their edge, as the first of them, and each one's number and edge.
type Setup { first: Policy, numbers: List<Size>, edges: List<EdgeChoice> }

pub fn can_run_in_squads(policy: Policy) -> Bool { policy.slots <= most_slots_in_rows }

// Leaves out the policies that squads can't run.
pub fn groups_of(policies: [Policy], workload: Workload) -> List<Group> {
  numbers = List
    .filled_by(policies.size, number => Size(number))
    .filter(number => can_run_in_squads(policies[number]))
  numbers.group_by(number => sample_settings(policies[number])).map((_, members) => {
    first = policies[members[0]]
    Group {
      samplers: workload.sites.map(site => Samplers.new(first.sampling, first.unseen_boost, site)),
      setups: members.group_by(number => pool_settings(policies[number])).map((_, alike) => Setup {
        first: policies[alike[0]],
        numbers: alike,
        edges: alike.map(number => policies[number].edge),
      }),
    }
  })
}

// A boost ends when a block is guarded, so the samples then depend on the pool too.
fn sample_settings(policy: Policy) -> (Sampling, Int, (Int, Int, Int)?) {
  pool = if policy.unseen_boost > 1 { pool_settings(policy) } else { none }
  (policy.sampling, policy.unseen_boost, pool)
}

fn pool_settings(policy: Policy) -> (Int, Int, Int) {
  (policy.slots, policy.quarantine.micros, policy.unseen_reserve)
}

pub fn Group.suits(self, model: Model) -> Bool { suits_squads(model, @samplers) }

// Returns the numbers of the group's policies.
pub fn Group.policies(self) -> List<Size> { @setups.flat_map(setup => copy setup.numbers) }

// Returns the squad's totals for each of `policies()`. `window` is how many samples to sort at
// once.
pub fn Group.run(self, squad: Squad, hog_after: Micros, window: Size) -> List<Totals> {
  var schedule = Schedule.new(squad, @samplers, window)
  var trials = List<Trial>()
  for setup in @setups {
    trials.push(Trial.new(squad, setup.first, setup.edges, hog_after))
  }

  while schedule.next_window(@openings(trials, squad.model.end)) {
    for edit trial in trials { trial.play(edit schedule) }
  }

  var totals = List<Totals>()
  for edit trial in trials { totals.append(trial.finish(schedule.refusals())) }
  totals
}

// A sample is needed if any trial might give it a slot. Without a boost, the schedule isn't told
// which callers have been seen, so it can't count on a reserve to refuse any.
fn Group.openings(self, trials: [Trial], end: Small) -> Openings {
  is_boosted = @setups[0].first.unseen_boost > 1
  var openings = Openings { boosted: [end; lanes], others: [end; lanes] }
  for trial in trials {
    for lane in 0..lanes {
      openings.others[lane] = min(openings.others[lane], trial.pools.opens_at(lane, is_boosted))
      openings.boosted[lane] = min(openings.boosted[lane], trial.pools.opens_at(lane, false))
    }
  }

  openings
}
