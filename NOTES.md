# Notes

## Open questions about the spec
- **What form does a workload take?** The spec doesn't say. Here it's a description of call sites and their bugs, from which each device draws its own allocations. Recorded traces aren't read.
- **Does a device stop when it catches a bug?** Here it reports the bug and carries on. If it crashed, policies would no longer get the same workloads.
- **Is a slot that has never been used a guard?** The spec names only guards and freed slots, so an access that jumps a guard and lands in an unused slot is a miss, though real hardware would trap it.

## Rules that must always hold
1. A bug counts as detected only when an access actually touches a guard or a freed slot.
2. No policy uses more slots than its budget, and slots that are waiting after a free count too.
3. A slot holds one block at a time, against a guard, and stays unavailable for its whole quarantine after it's freed.
4. Every policy receives identical workloads.
5. Each planted bug occurrence is counted as caught or missed exactly once.
6. The same plan and seed give the same report, on any number of cores.
