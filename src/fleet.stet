// Runs every device under every policy, on all cores.
import parallel
import ./device { Device }
import ./dice { Dice }
import ./plan { Plan }
import ./totals { Totals }

// Each batch has its own totals. They hold only sums, minimums and maximums of integers, so this
// number doesn't change the results.
const batches = 64

// Returns the totals for each policy, in the plan's order.
pub fn simulate(plan: Plan, workload: Size) -> List<Totals> {
  own = plan.workloads[workload]
  dice = Dice.new(plan.seed).at(workload)
  parallel.fold(
    own.devices,
    batches,
    List.filled(plan.policies.size, Totals.new(own)),
    (edit sums, number) => {
      device = Device.new(own, plan.page_bytes, dice.at(number))
      for policy, edit totals in sums {
        totals.add(Totals.of(device.run(plan.policies[policy], plan.hog_after.micros)))
      }
    },
    (edit sums, take batch) => {
      for policy, edit totals in sums { totals.add(batch[policy]) }
    },
  )
}
