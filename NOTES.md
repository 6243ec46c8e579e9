# Notes

## Open questions about the spec
None.

## Rules that must always hold
1. A bug counts as detected only when an access actually touches a guard or a freed slot.
2. No policy uses more slots than its budget, counting those in quarantine. A slot holds one block at a time, against a guard, and stays unavailable for its whole quarantine after it's freed.
3. Every policy receives identical workloads.
4. Each planted bug occurrence is counted as caught or missed exactly once.
5. The same plan and seed give the same results: on any number of cores, in squads or one device at a time, and in a plain run or as one of the fleets of `--fleets`.
6. Whether a guarded block is a hog depends only on its lifetime and `hog_after`, and hogs never hold more than all of the budget's time.
7. Under `crash`, a device does exactly what it would under `continue`, up to and including its first catch, and has no other catch. Its crash changes nothing on another device, or under another policy.
8. A fleet in which a bug occurred and was never caught always counts against the policy, in "on time", the median and the 90th.
9. A recommended budget meets the goal, and no smaller one tried for that policy does. `none` means that none tried does.
10. Every bug that falls short under the recommended policy and budget is named, and no other is.
11. A workload with too many call sites is refused, whatever the options, before it takes much memory.

## Other rules
- A workload is a description of call sites and their bugs, from which each device draws its own allocations. Recorded traces aren't read.
- A bug occurs exactly once, at a random place, in each run of `one_in` allocations at its site. A last, shorter run has it in proportion.
- A site's allocations are spread evenly over its time, each at a random moment in its own share. For a burst, add a site with a short `during`.
- A block that's larger than a page counts as sampled, and leaves its site unseen. So a site that has only such blocks keeps its boost.
- A block that isn't guarded is far from the slots, so its bugs never touch a guard by luck.
- Unused slots are handed out first, and then the one that was freed longest ago.
- A freed slot still traps after its quarantine, until it's reused. It also traps once the next block in it is freed, so a very late use can be caught there.
- A plan's times are rounded down to whole microseconds.
- A free or an access that's due at the very end of a run, or later, doesn't happen.
- The tables show each policy's three worst sites for hogs, and the JSON has them all.
- `alternate` starts on the right.
- Policies use the same random numbers, so two with the same settings get the same results, whatever else is in the plan. Moving a workload, a site or a bug within its list redraws it.
- Workloads need different names, and so do policies. An unknown field in a plan is an error.
- Call sites have their own limit. The others come from the sizes of numbers: devices and slots are below 2^32, other numbers and times in microseconds are at most 2^60, and a fleet's allocations, counted once for each of their site's bugs, are below 2^62. With `--fleets`, that limit is on all the fleets together, after `--devices`, and the last seed is at most 2^63 - 1.
- A deadline is compared with a catch's exact microsecond, though the tables round times down.
- A budget has no commas in a table. In a sentence it's written like any other count, as in "1 slot" or "1,024 slots".
