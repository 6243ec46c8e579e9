// Runs every device under every policy, on all cores.
import parallel
import ./device { Device }
import ./dice { Dice }
import ./plan { Plan }
import ./tally { Tally }

// Each batch has its own tallies, so more would cost memory when there are many sites. They hold
// only sums, minimums and maximums of integers, so this number doesn't change the results.
const batches = 64

// Returns a tally for each policy, in the plan's order.
pub fn simulate(plan: Plan, workload: Size) -> List<Tally> {
  own = plan.workloads[workload]
  dice = Dice.new(plan.seed).at(workload)
  parallel.fold(
    own.devices,
    batches,
    List.filled(plan.policies.size, Tally.new(own)),
    (edit tallies, number) => {
      device = Device.new(own, plan.page_bytes, dice.at(number))
      for policy, edit tally in tallies {
        tally.add(device.run(plan.policies[policy], plan.hog_after.micros))
      }
    },
    (edit tallies, take batch) => {
      for policy, edit tally in tallies { tally.add(batch[policy]) }
    },
  )
}
