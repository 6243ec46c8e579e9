// Runs every device under every policy, on all cores.
import parallel
import ./device { Device }
import ./dice { Dice }
import ./group { Group, can_run_in_squads, groups_of }
import ./plan { Plan }
import ./rows { lanes }
import ./schedule { usual_window }
import ./squad { Model, Squad }
import ./streams { fits_in_rows }
import ./totals { Totals }
import ./window { Unsuited }
import ./workload { Workload }

// Each batch has its own totals. They hold only sums, minimums and maximums of integers, so this
// number doesn't change the results.
const batches = 64

// Returns the totals for each policy, in the plan's order.
pub fn simulate(plan: Plan, workload: Size) -> List<Totals> {
  claim result.size == plan.policies.size
  claim every number, totals in result { totals.keep_to(plan.policies[number], plan.page_bytes) }

  var found = simulate_squads(plan, workload)
  rest = List.filled_by(found.size, number => Size(number)).filter(number => found[number] is none)
  others = simulate_devices(plan, workload, rest)
  for number in rest {
    invariant keep_to(found, plan)

    found[number] = others[number]
  }

  all = found.map(totals => totals else panic("each policy was run one way or the other"))
  check_same_bugs(all)
  all
}

// Each engine counts what was planted for itself, so this holds one to the other too.
fn check_same_bugs(all: [Totals]) {
  planted = all.map(totals => totals.bugs.map(bug => bug.planted))
  if planted.any(counts => counts != planted[0]) { panic("every policy gets the same occurrences") }
}

// Totals for each of the plan's policies, or none for one that isn't being run this way.
type Sums = List<Totals?>

spec fn keep_to(sums: [Totals?], plan: Plan) -> Bool {
  sums.size == plan.policies.size and every number, sum in sums {
    if sum is some(totals) { totals.keep_to(plan.policies[number], plan.page_bytes) }
  }
}

// This is the quick way. It returns none for a policy that it can't run on every squad, or that
// crashes too often to gain by it.
fn simulate_squads(plan: Plan, workload: Size) -> Sums {
  claim keep_to(result, plan)

  own = plan.workloads[workload]
  if not fits_in_rows(own) { return empty_sums(plan, own, []) }
  model = Model.new(own, plan.page_bytes)
  dice = Dice.new(plan.seed).at(workload)
  squads = own.devices.ceil_div(lanes)
  var groups = groups_of(plan.policies, own, mostly_crashing(plan, own, dice, squads))
  groups.retain(group => group.suits(model))
  empty = empty_sums(plan, own, groups.flat_map(group => group.numbers()))
  if groups.is_empty() { return empty }

  parts = parallel.filled_by(min(batches, squads), batch => {
    var sums = copy empty
    for number in batch..squads by batches {
      invariant keep_to(sums, plan)

      add_squad(edit sums, plan, groups, Squad.new(model, dice, number * lanes))
    }

    sums
  })

  join(plan, empty, parts)
}

// A squad only notices a crash between windows, and may by then have done far more than its devices
// did. If most devices run to the end, that's little beside their work. So this tries a few by
// themselves, and returns the numbers of the policies that crash at least half of those.
//
// The more squads there are, the more a wrong guess could cost, so each doubling adds a scout. A
// single squad isn't worth one, so all the policies that could crash it are returned.
fn mostly_crashing(plan: Plan, workload: Workload, dice: Dice, squads: Size) -> Set<Size> {
  numbers = List.filled_by(plan.policies.size, number => Size(number)).filter(number => {
    plan.policies[number].on_catch is :crash and can_run_in_squads(plan.policies[number])
  })

  if numbers.is_empty() { return Set() }
  scouts = parallel.filled_by((squads - 1).bit_width(), scout => {
    device = Device.new(workload, plan.page_bytes, dice.at(scout))
    Set.of(numbers.filter(number => {
      device.run(plan.policies[number], plan.hog_after.micros).has_catch()
    }))
  })

  Set.of(numbers.filter(number => 2 * scouts.count(crashes => crashes.has(number)) >= scouts.size))
}

fn add_squad(edit sums: Sums, plan: Plan, groups: [Group], squad: Squad) {
  proved require squad.model.page_bytes == plan.page_bytes
  proved require every group in groups { identical(group.policies, plan.policies[..]) }
  claim if keep_to(old sums, plan) { keep_to(sums, plan) }

  for group in groups {
    numbers = group.numbers()
    if sums[numbers[0]] is none { continue }
    found = group.run(
      squad,
      plan.hog_after.micros,
      usual_window(squad.callers.size),
    ) catch Unsuited(_) {
      for number in numbers { sums[number] = none }
      continue
    }

    for (number, totals) in found { add(edit sums[number], totals) }
  }
}

// This way takes any plan. It runs the policies that have these numbers.
fn simulate_devices(plan: Plan, workload: Size, policies: [Size]) -> Sums {
  claim keep_to(result, plan)

  own = plan.workloads[workload]
  empty = empty_sums(plan, own, policies)
  if policies.is_empty() { return empty }

  dice = Dice.new(plan.seed).at(workload)
  parts = parallel.filled_by(min(batches, own.devices), batch => {
    var sums = copy empty
    for number in batch..own.devices by batches {
      invariant keep_to(sums, plan)

      add_device(edit sums, plan, Device.new(own, plan.page_bytes, dice.at(number)))
    }

    sums
  })

  join(plan, empty, parts)
}

fn add_device(edit sums: Sums, plan: Plan, device: Device) {
  proved require device.page_bytes == plan.page_bytes
  claim if keep_to(old sums, plan) { keep_to(sums, plan) }

  for number, edit sum in sums {
    if edit sum is some(so_far) {
      so_far.add(Totals.of(device.run(plan.policies[number], plan.hog_after.micros)))
    }
  }
}

fn empty_sums(plan: Plan, workload: Workload, policies: [Size]) -> Sums {
  claim keep_to(result, plan)

  var sums = List<Totals?>.filled(plan.policies.size, none)
  for number in policies {
    sums[number] = Totals.new(workload, plan.policies[number].limits(plan.page_bytes))
  }

  sums
}

fn join(plan: Plan, take empty: Sums, parts: [Sums]) -> Sums {
  proved require keep_to(empty, plan), every batch in parts { keep_to(batch, plan) }
  claim keep_to(result, plan)

  var sums = empty
  for batch in parts {
    for number in 0..plan.policies.size { add(edit sums[number], batch[number]) }
  }

  sums
}

fn add(edit sum: Totals?, more: read Totals?) {
  totals = more else {
    sum = none
    return
  }

  if edit sum is some(so_far) { so_far.add(totals) }
}
