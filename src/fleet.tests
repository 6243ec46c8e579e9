import random
import sim
import tasks
import ./device { caller_dice }
import ./dice { Dice }
import ./fixtures { at, eager, exactly, off_by_one, plain_site, workload_of }
import ./outcomes { Outcomes }
import ./policy { Policy }
import ./ranges { Amounts, Time, Times }
import ./tally { Hogs }
import ./workload { Bug, Count, Site, Stream }

const site = Site {
  ..plain_site,
  allocations: Amounts { low: 500, high: 1500 },
  size: Amounts { low: 1, high: 64 },
  lifetime: Times { low: 1, high: 1000 },
  bugs: [Bug { ..off_by_one, one_in: 10 }],
}

const roomy = Policy { ..eager, name: "roomy", slots: 1000, sampling: :one_in(20) }

const tight = Policy { ..roomy, name: "tight", slots: 2, quarantine: Time { micros: 50_000 } }

fn app_on(devices: Count) -> Workload { workload_of([site], micros: 1_000_000, devices: devices) }

fn plan_of(policies: List<Policy>, seed: Int = 1) -> Plan {
  Plan { seed, hog_after: Time { micros: 500 }, workloads: [app_on(600)], policies }
}

fn Totals.bug(self) -> Outcomes { @bugs[0] }

test "a policy's results don't depend on the other policies, their order or its name" {
  together = simulate(plan_of([roomy, tight, Policy { ..tight, name: "twin" }]), 0)
  expect together[1] == together[2]
  expect simulate(plan_of([tight, roomy]), 0) == [together[1], together[0]]
  expect simulate(plan_of([tight]), 0) == [together[1]]
}

test "every policy gets the same occurrences, and keeps to its budget" {
  rare = Policy { ..tight, name: "rare", sampling: :per_bytes(9000), edge: :left }
  totals = simulate(plan_of([roomy, tight, rare]), 0)
  expect totals.all(own => own.bug().planted == totals[0].bug().planted)
  expect totals[1].most_slots_used == 2 and totals[1].no_slot > 0
}

test "the fleet's totals are the sum of its devices'" {
  plan = plan_of([tight])
  devices = List.filled_by(
    600,
    number => Device.new(plan.workloads[0], 4096, Dice.new(1).at(0).at(number)).run(tight, 500),
  )
  fleet = simulate(plan, 0)[0]
  expect fleet.sampled == devices.sum(tally => tally.sites[0].sampled)
  expect fleet.guarded == devices.sum(tally => tally.sites[0].guarded)
  expect fleet.no_slot == devices.sum(tally => tally.sites[0].no_slot)
  expect fleet.hogs.get(0)?.blocks == devices.sum(tally => tally.sites[0].hogs.blocks)
  expect fleet.bug().planted == devices.sum(tally => tally.sites[0].bugs[0].planted)
  expect fleet.bug().devices == devices.count(tally => tally.sites[0].bugs[0].caught() > 0)
}

test "another seed gives another fleet" {
  expect simulate(plan_of([roomy], seed: 2), 0) != simulate(plan_of([roomy]), 0)
}

// This would notice dice that are tied to each other, which the plain version would share. A catch
// needs a sample (1 in 20), the right edge (1 in 2) and a size with no gap after it (1 in 16).
test "with slots to spare, catches are as common as probability says" {
  bug = simulate(plan_of([roomy], seed: each(1..4)), 0)[0].bug()
  expect 58_000 < bug.planted < 62_000
  expected = F64(bug.planted) / 640.0
  expect (F64(bug.caught()) - expected).abs() < 4.0 * expected.sqrt()
}

// Returns the totals of the policies that squads run, and none for the others.
fn in_squads(plan: Plan, workload: Size = 0) -> Sums {
  work = choose_squad_work(plan, workload) else return List.filled(plan.policies.size, none)
  simulate_squads(plan, workload, work)
}

fn one_at_a_time(plan: Plan, workload: Size = 0) -> Sums {
  simulate_devices(plan, workload, plan.policy_numbers())
}

test "each workload has devices of its own, which are the same in both engines" {
  app = app_on(19)
  plan = Plan { ..plan_of([tight], seed: 5), workloads: [app, Workload { ..app, name: "twin" }] }
  expect simulate(plan, 0) != simulate(plan, 1)

  workload = each(0, 1)
  expect in_squads(plan, workload) == one_at_a_time(plan, workload)
}

// Visits each block of a site that has one copy, in a plan that guards them all.
fn hogs_by_lifetime(plan: Plan, site_number: Size) -> Hogs? {
  Workload { devices, duration, sites, .. } = plan.workloads[0]
  var hogs = Hogs {}
  for device in 0..devices {
    dice = caller_dice(Dice.new(plan.seed).at(0).at(device), site_number, 0)
    stream = Stream.new(sites[site_number], duration, dice.stream)
    for index in 0..stream.count {
      (lifetime, time_left) = (stream.lifetime(index), duration.micros - stream.time(index))
      if lifetime < plan.hog_after.micros { continue }
      hogs.blocks += 1
      hogs.live_at_end += Int(lifetime >= time_left)
      hogs.slot_micros += min(lifetime, time_left)
    }
  }

  if hogs.blocks > 0 { hogs } else { none }
}

test "in both engines, its lifetime alone makes a block a hog, for times of any size" (seed: Int) {
  var rng = random.new(seed)
  threshold = rng.between(0, 1 << rng.between(0, 60))
  lifetimes = [
    Times { low: max(threshold - 2, 1), high: min(threshold + 1, 1 << 60) },
    Times { low: 1, high: 1 << rng.between(0, 60) },
    at(1 << 60),
  ]
  sites = lifetimes.map(lifetime => Site {
    ..site,
    allocations: Amounts { low: 0, high: 10 },
    lifetime,
    bugs: if rng.chance(0.5) { copy site.bugs } else { [] },
  })

  micros = rng.between(1, 1 << rng.between(0, 47))
  plan = Plan {
    seed,
    hog_after: Time { micros: threshold },
    workloads: [workload_of(sites, micros, devices: rng.between(1, 9))],
    policies: [
      Policy { ..roomy, slots: 30, sampling: :one_in(1), unseen_boost: rng.between(1, 2) },
    ],
  }

  for sums in [in_squads(plan), one_at_a_time(plan)] {
    totals = sums[0] else panic("both engines can run it")
    for number in 0..sites.size {
      expect totals.hogs.get(number) == hogs_by_lifetime(plan, number)
    }
  }
}

// Checks the results against those of one device at a time, and says which policies ran in squads.
fn ran_in_squads(workload: Workload, policies: List<Policy>) -> List<Bool> {
  plan = Plan { ..plan_of(policies), workloads: [workload] }
  expect simulate(plan, 0) == one_at_a_time(plan).filter_map(totals => totals)
  in_squads(plan).map(totals => totals is not none)
}

test "what squads can't run is run a device at a time" {
  app = app_on(19)
  expect ran_in_squads(app, [tight, roomy]) == [true, false]

  near_limit = [256, 257].map(slots => Policy { ..tight, name: "{slots}", slots })
  expect ran_in_squads(app, near_limit) == [true, false]
  expect ran_in_squads(Workload { ..app, duration: Time { micros: 1 << 48 } }, [tight]) == [false]

  busy = Site { ..site, allocations: exactly(1 << 48) }
  rare = Policy { ..tight, name: "rare", sampling: :one_in(1 << 40) }
  expect ran_in_squads(Workload { ..app, sites: [busy] }, [rare]) == [false]

  burst = Site { ..site, allocations: exactly(300_000), during: at(7) }
  swamped = Policy { ..tight, name: "swamped", sampling: :one_in(1) }
  expect ran_in_squads(Workload { ..app, devices: 1, sites: [burst] }, [swamped, tight])
    == [false, true]
}

test "what squads would run slowly is run a device at a time" {
  app = app_on(2)
  rare = Policy { ..tight, sampling: :one_in(5000) }
  crowd = Workload {
    ..app,
    duration: Time { micros: 1 << 47 },
    sites: [Site { ..site, copies: 500 }],
  }

  expect ran_in_squads(crowd, [rare]) == [false]

  sites = List.filled_by(200, start => Site { ..site, during: Times { low: start, high: 900 } })
  boosted = Policy { ..rare, name: "boosted", unseen_boost: 1000 }
  expect ran_in_squads(Workload { ..app, sites }, [rare, boosted]) == [true, false]
  expect ran_in_squads(app, [rare, boosted]) == [true, true]
}

test "a boosted burst, whose samples would nearly all be void, is run a device at a time" {
  burst = Site { ..site, allocations: exactly(100_000), during: at(7) }
  app = Workload { ..app_on(1), sites: [burst] }
  rare = Policy { ..tight, sampling: :one_in(1000) }
  boosted = Policy { ..rare, name: "boosted", unseen_boost: 1000 }
  expect ran_in_squads(app, [rare, boosted]) == [true, false]
}

test "policies that crash run in squads too, and change nothing under the others" {
  app = app_on(99)
  crashing = [tight, roomy].map(policy => Policy {
    ..policy,
    name: "{policy.name} crashes",
    on_catch: :crash,
  })

  policies = [crashing[0], tight, crashing[1], roomy]
  expect ran_in_squads(app, policies) == [true, true, false, false]

  mixed = simulate(plan_of(policies), 0)
  expect simulate(plan_of([tight, roomy]), 0) == [mixed[1], mixed[3]]
  expect simulate(plan_of(crashing), 0) == [mixed[0], mixed[2]]
  for number in [0, 2] {
    (cut, whole) = (mixed[number].bug(), mixed[number + 1].bug())
    expect cut.caught() == whole.devices and cut.first_catch == whole.first_catch
    expect cut.missed_as(:run_ended) > 0
  }
}

test "a policy that crashes most devices is kept out of squads, and the others stay" {
  app = app_on(99)
  seldom = Policy { ..roomy, slots: 16, on_catch: :crash }
  often = Policy { ..seldom, name: "often", sampling: :one_in(1), edge: :right }
  never_does = Policy { ..often, name: "never", edge: :left }
  runs_on = Policy { ..often, name: "runs on", on_catch: :continue }
  policies = [seldom, often, never_does, runs_on]
  expect ran_in_squads(app, policies) == [true, false, true, true]
  expect ran_in_squads(Workload { ..app, devices: lanes }, policies) == [false, false, false, true]
}

test "a fleet isn't run on to the end after every device has crashed" {
  endless = Site { ..site, allocations: exactly(1 << 40) }
  app = workload_of([endless], micros: 1 << 47, devices: 9)
  expect ran_in_squads(app, [Policy { ..eager, slots: 16, on_catch: :crash }]) == [false]
}

test "in both engines, a block fits in a slot if it fits in the plan's page" {
  page_bytes = each(4096, 16384, 65536)
  sites = [page_bytes, page_bytes + 1].map(bytes => Site { ..site, size: exactly(bytes) })
  app = Workload { ..app_on(9), sites }
  for totals in simulate(Plan { ..plan_of([tight, roomy]), page_bytes, workloads: [app] }, 0) {
    [fits, too_large] = totals.bugs else panic("each site has a bug")
    expect fits.at_guard > 0 and fits.missed_as(:too_large) == 0
    expect too_large.caught() == 0 and too_large.missed_as(:too_large) > 0
  }
}

test "policies that got different occurrences stop the program" {
  sim.allow_panics(1)
  mixed = [1, 2].map(seed => simulate(plan_of([tight], seed), 0)[0])
  expect tasks.isolated(() => check_same_bugs(mixed)) fails tasks.StopReport { .. }
}
