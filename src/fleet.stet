// Runs every device under every policy, on all cores, with the engines that engines.stet chooses.
import parallel
import ./device { Device }
import ./engines { SquadWork, choose_squad_work }
import ./group { Group }
import ./plan { Plan }
import ./rows { lanes }
import ./schedule { usual_window }
import ./squad { Squad }
import ./totals { Totals }
import ./window { Overcrowded }
import ./workload { Workload }

// Each batch has its own totals. They hold only sums, minimums and maximums of integers, so this
// number doesn't change the results.
const batches = 64

// Returns the totals for each policy, in the plan's order.
pub fn simulate(plan: Plan, workload: Size) -> List<Totals> {
  claim result.size == plan.policies.size
  claim every number, totals in result { totals.keep_to(plan.policies[number], plan.page_bytes) }

  var found = match choose_squad_work(plan, workload) {
    some(work) => simulate_squads(plan, workload, work)
    none => empty_sums(plan, plan.workloads[workload], [])
  }

  rest = plan.policy_numbers().filter(number => found[number] is none)
  others = simulate_devices(plan, workload, rest)
  for number in rest {
    invariant keep_to(found, plan)

    found[number] = others[number]
  }

  all = found.map(totals => totals else panic("each policy was run one way or the other"))
  check_same_bugs(all)
  all
}

// Each engine counts what was planted for itself, so this holds one to the other too.
fn check_same_bugs(all: [Totals]) {
  planted = all.map(totals => totals.bugs.map(bug => bug.planted))
  if planted.any(counts => counts != planted[0]) { panic("every policy gets the same occurrences") }
}

// Totals for each of the plan's policies, or none for one that isn't being run this way.
type Sums = List<Totals?>

spec fn keep_to(sums: [Totals?], plan: Plan) -> Bool {
  sums.size == plan.policies.size and every number, sum in sums {
    if sum is some(totals) { totals.keep_to(plan.policies[number], plan.page_bytes) }
  }
}

// Returns none for a policy that isn't in the work, or whose group was overcrowded in any squad.
fn simulate_squads(plan: Plan, workload: Size, work: SquadWork) -> Sums {
  proved require work.is_from(plan)
  claim keep_to(result, plan)

  SquadWork { model, groups } = work
  dice = plan.dice(workload)
  policies = groups.flat_map(group => group.numbers())
  sum_in_batches(plan, model.workload, policies, model.squads(), (edit sums, number) => {
    add_squad(edit sums, plan, groups, Squad.new(model, dice, number * lanes))
  })
}

fn add_squad(edit sums: Sums, plan: Plan, groups: [Group], squad: Squad) {
  proved require squad.model.page_bytes == plan.page_bytes
  proved require every group in groups { identical(group.policies, plan.policies[..]) }
  claim if keep_to(old sums, plan) { keep_to(sums, plan) }

  for group in groups {
    numbers = group.numbers()
    if sums[numbers[0]] is none { continue }
    found = group.run(
      squad,
      plan.hog_after.micros,
      usual_window(squad.callers.size),
    ) catch Overcrowded(_) {
      // Giving up on these policies leaves them to be run one device at a time.
      for number in numbers { sums[number] = none }
      continue
    }

    for (number, totals) in found { add(edit sums[number], totals) }
  }
}

// This way takes any plan. It runs the policies that have these numbers.
fn simulate_devices(plan: Plan, workload: Size, policies: [Size]) -> Sums {
  claim keep_to(result, plan)

  own = plan.workloads[workload]
  dice = plan.dice(workload)
  sum_in_batches(plan, own, policies, own.devices, (edit sums, number) => {
    add_device(edit sums, plan, Device.new(own, plan.page_bytes, dice.at(number)))
  })
}

fn add_device(edit sums: Sums, plan: Plan, device: Device) {
  proved require device.page_bytes == plan.page_bytes
  claim if keep_to(old sums, plan) { keep_to(sums, plan) }

  for number, edit sum in sums {
    if edit sum is some(so_far) {
      so_far.add(Totals.of(device.run(plan.policies[number], plan.hog_after.micros)))
    }
  }
}

// Sums the policies that have these numbers over `count` squads or devices, on all cores.
inline fn sum_in_batches(
  plan: Plan,
  workload: Workload,
  policies: [Size],
  count: Size,
  add_one: pure fn(edit Sums, Size),
) -> Sums {
  empty = empty_sums(plan, workload, policies)
  if policies.is_empty() { return empty }

  parts = parallel.filled_by(min(batches, count), batch => {
    var sums = copy empty
    for number in batch..count by batches { add_one(edit sums, number) }
    sums
  })

  join(plan, empty, parts)
}

fn empty_sums(plan: Plan, workload: Workload, policies: [Size]) -> Sums {
  claim keep_to(result, plan)

  var sums = List<Totals?>.filled(plan.policies.size, none)
  for number in policies {
    sums[number] = Totals.new(workload, plan.policies[number].limits(plan.page_bytes))
  }

  sums
}

fn join(plan: Plan, take empty: Sums, parts: [Sums]) -> Sums {
  proved require keep_to(empty, plan), every batch in parts { keep_to(batch, plan) }
  claim keep_to(result, plan)

  var sums = empty
  for batch in parts {
    for number in 0..plan.policies.size {
      match batch[number] {
        some(totals) => add(edit sums[number], totals)
        // This batch gave up on the policy, so its sum would lack some devices.
        none => sums[number] = none
      }
    }
  }

  sums
}

// A sum that has been given up stays none.
fn add(edit sum: Totals?, more: Totals) {
  if edit sum is some(so_far) { so_far.add(more) }
}
