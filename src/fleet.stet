// Runs every device under every policy, on all cores.
import parallel
import ./device { Device }
import ./dice { Dice }
import ./group { groups_of }
import ./plan { Plan }
import ./rows { lanes }
import ./schedule { usual_window }
import ./squad { Model, Squad }
import ./streams { fits_in_rows }
import ./totals { Totals }
import ./window { Unsuited }

// Each batch has its own totals. They hold only sums, minimums and maximums of integers, so this
// number doesn't change the results.
const batches = 64

// Returns the totals for each policy, in the plan's order.
pub fn simulate(plan: Plan, workload: Size) -> List<Totals> {
  var found = simulate_squads(plan, workload)
  rest = List.filled_by(found.size, number => Size(number)).filter(number => found[number] is none)
  for place, totals in simulate_devices(plan, workload, rest) { found[rest[place]] = totals }
  found.map(totals => totals else panic("each policy was run one way or the other"))
}

// This is the quick way. It returns none for a policy that it can't run on every squad.
fn simulate_squads(plan: Plan, workload: Size) -> List<Totals?> {
  own = plan.workloads[workload]
  var empty = List<Totals?>.filled(plan.policies.size, none)
  if not fits_in_rows(own) { return empty }
  model = Model.new(own, plan.page_bytes)
  var groups = groups_of(plan.policies, own)
  groups.retain(group => group.suits(model))
  if groups.is_empty() { return empty }
  for group in groups {
    for number in group.policies() { empty[number] = no_totals(plan, workload, number) }
  }

  dice = Dice.new(plan.seed).at(workload)
  parallel.fold(
    own.devices.ceil_div(lanes),
    batches,
    empty,
    (edit sums, number) => {
      squad = Squad.new(model, dice, number * lanes)
      for group in groups {
        policies = group.policies()
        if sums[policies[0]] is none { continue }
        window = usual_window(squad.callers.size)
        found = group.run(squad, plan.hog_after.micros, window) catch Unsuited(_) { [] }
        for place, policy in policies { add(edit sums[policy], found.get(place)) }
      }
    },
    (edit sums, take batch) => {
      for policy, edit sum in sums { add(edit sum, batch[policy]) }
    },
  )
}

fn no_totals(plan: Plan, workload: Size, policy: Size) -> Totals {
  Totals.new(plan.workloads[workload], plan.policies[policy].limits(plan.page_bytes))
}

fn add(edit sum: Totals?, more: read Totals?) {
  totals = more else {
    sum = none
    return
  }

  if edit sum is some(so_far) { so_far.add(totals) }
}

// This way takes any plan. It returns the totals for each of these policies.
fn simulate_devices(plan: Plan, workload: Size, policies: [Size]) -> List<Totals> {
  if policies.is_empty() { return [] }
  own = plan.workloads[workload]
  dice = Dice.new(plan.seed).at(workload)
  parallel.fold(
    own.devices,
    batches,
    policies.map(policy => no_totals(plan, workload, policy)),
    (edit sums, number) => {
      device = Device.new(own, plan.page_bytes, dice.at(number))
      for place, edit sum in sums {
        sum.add(Totals.of(device.run(plan.policies[policies[place]], plan.hog_after.micros)))
      }
    },
    (edit sums, take batch) => {
      for place, edit sum in sums { sum.add(batch[place]) }
    },
  )
}
