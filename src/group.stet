// Sorts a plan's policies into groups that get the same samples, so that those are found once.
//
// A trial never crashes. That gives the right totals if none of the squad's devices has a catch.
// If one does, a policy that crashes is run again on that squad, one device at a time.
import ./policy { EdgeChoice, Policy, Sampling }
import ./pool { Micros }
import ./rows { Small, lanes }
import ./samplers { Samplers }
import ./schedule { Schedule }
import ./squad { Squad }
import ./totals { Totals }
import ./trial { Trial }
import ./window { Openings }
import ./workload { Workload }

pub type Group {
  pub readonly policies: [Policy],        // all of the plan's
  pub readonly samplers: List<Samplers>,  // for each site
  setups: List<Setup>,
}
  claim every setup in @setups { setup.stands_for(@policies) }

// Policies that differ at most in their edge, as the first of them, and each one's number and edge.
type Setup { first: Policy, numbers: List<Size>, edges: List<EdgeChoice> }

spec fn Setup.stands_for(self, policies: [Policy]) -> Bool {
  @edges.size == @numbers.size and every place, number in @numbers {
    number < policies.size
      and policies[number].slots == @first.slots
      and policies[number].quarantine == @first.quarantine
      and policies[number].unseen_reserve == @first.unseen_reserve
      and policies[number].edge == @edges[place]
  }
}

// Groups the policies that have these numbers.
pub fn groups_of(policies: [Policy], numbers: [Size], workload: Workload) -> List<Group> {
  claim every group in result { identical(group.policies, policies) }

  var groups = List<Group>()
  for _, members in numbers.group_by(number => sample_settings(policies[number])) {
    first = policies[members[0]]
    groups.push(Group {
      policies,
      samplers: workload.sites.map(site => Samplers.new(first.sampling, first.unseen_boost, site)),
      setups: setups_of(policies, members),
    })
  }

  groups
}

fn setups_of(policies: [Policy], members: [Size]) -> List<Setup> {
  require members.all(number => number < policies.size)
  claim every setup in result { setup.stands_for(policies) }

  members.group_by(number => pool_settings(policies[number])).map((_, alike) => Setup {
    first: policies[alike[0]],
    numbers: alike,
    edges: alike.map(number => policies[number].edge),
  })
}

// A boost ends when a block is guarded, so the samples then depend on the pool too.
fn sample_settings(policy: Policy) -> (Sampling, Int, (Int, Int, Int)?) {
  pool = if policy.has_boost() { pool_settings(policy) } else { none }
  (policy.sampling, policy.unseen_boost, pool)
}

fn pool_settings(policy: Policy) -> (Int, Int, Int) {
  (policy.slots, policy.quarantine.micros, policy.unseen_reserve)
}

// Returns the numbers of the group's policies.
pub fn Group.numbers(self) -> List<Size> { @setups.flat_map(setup => copy setup.numbers) }

// Returns each policy's number, and the squad's totals under it. `window` is how many samples to
// sort at once.
pub fn Group.run(self, squad: Squad, hog_after: Micros, window: Size) -> List<(Size, Totals)> {
  claim if succeeds { @are_kept(result, squad) }

  var schedule = Schedule.new(squad, @samplers, window)
  var trials = List<Trial>()
  for place in 0..@setups.size {
    invariant trials.size == place and @are_tried(trials, squad)

    trials.push(Trial.new(squad, @setups[place].first, @setups[place].edges, hog_after))
  }

  while schedule.next_window(@openings(trials, squad.model.end)) {
    invariant trials.size == @setups.size and @are_tried(trials, squad)

    for edit trial in trials { trial.play(edit schedule) }
    if @have_all_crashed(trials) {
      return @numbers().map(number => (number, run_singly(squad, @policies[number], hog_after)))
    }
  }

  var found = List<(Size, Totals)>()
  for place, edit trial in trials {
    invariant @are_tried(trials, squad) and @are_kept(found, squad)

    for choice, totals in trial.finish(schedule.refusals(), schedule.gaps()) {
      invariant @are_kept(found, squad)

      number = @setups[place].numbers[choice]
      if @has_crashed(number, trial, choice) {
        found.push((number, run_singly(squad, @policies[number], hog_after)))
      } else {
        found.push((number, totals))
      }
    }
  }

  found
}

// Whether any device has crashed so far under this policy, which has this one of the trial's edges.
fn Group.has_crashed(self, number: Size, trial: Trial, choice: Size) -> Bool {
  @policies[number].on_catch is :crash and trial.has_catch(choice)
}

fn Group.have_all_crashed(self, trials: [Trial]) -> Bool {
  for place, setup in @setups {
    for choice, number in setup.numbers {
      if not @has_crashed(number, trials[place], choice) { return false }
    }
  }

  true
}

fn run_singly(squad: Squad, policy: Policy, hog_after: Micros) -> Totals {
  claim result.keep_to(policy, squad.model.page_bytes)

  var totals = Totals.new(squad.model.workload, policy.limits(squad.model.page_bytes))
  for lane in 0..squad.devices {
    totals.add(Totals.of(squad.device(lane).run(policy, hog_after)))
  }

  totals
}

// Each trial runs this squad under its own setup's policy.
spec fn Group.are_tried(self, trials: [Trial], squad: Squad) -> Bool {
  trials.size <= @setups.size and every place, trial in trials {
    identical(trial.squad, squad) and identical(trial.policy, @setups[place].first)
  }
}

// Each of these totals keeps to the policy whose number it has.
pub spec fn Group.are_kept(self, found: [(Size, Totals)], squad: Squad) -> Bool {
  every (number, totals) in found {
    number < @policies.size and totals.keep_to(@policies[number], squad.model.page_bytes)
  }
}

// A sample is needed if any trial might give it a slot. Without a boost, the schedule isn't told
// which callers have been seen, so it can't count on a reserve to refuse any.
//
// A trial makes a use after free when it gets a later sample. So if that use could be a crash, the
// samples after it are needed too, or it would wait until a slot opened.
fn Group.openings(self, trials: [Trial], end: Small) -> Openings {
  is_boosted = @setups[0].first.has_boost()
  var openings = Openings { boosted: [end; lanes], others: [end; lanes] }
  for place, trial in trials {
    may_crash = @setups[place].numbers.any(number => @policies[number].on_catch is :crash)
    for lane in 0..lanes {
      latest = if may_crash { trial.next_late_use[lane] } else { end }
      (others, boosted) =
        (trial.pools.opens_at(lane, is_boosted), trial.pools.opens_at(lane, false))
      openings.others[lane] = min(openings.others[lane], min(others, latest))
      openings.boosted[lane] = min(openings.boosted[lane], min(boosted, latest))
    }
  }

  openings
}
