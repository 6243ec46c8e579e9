# Notes

## Open questions about the spec
None.

## Rules that must always hold
1. A bug counts as detected only when an access actually touches a guard or a freed slot.
2. No policy uses more slots than its budget, and slots that are waiting after a free count too.
3. A slot holds one block at a time, against a guard, and stays unavailable for its whole quarantine after it's freed.
4. Every policy receives identical workloads.
5. Each planted bug occurrence is counted as caught or missed exactly once.
6. The same plan and seed give the same report, on any number of cores, and whether devices are run in squads or one at a time.
7. Whether a guarded block is a hog depends only on its lifetime and `hog_after`, and hogs never hold more than all of the budget's time.
8. With `--fleets`, each fleet's results are exactly those of a plain run with its seed.
9. A recommended budget meets the goal, and no smaller one tried for that policy does. `none` means that none tried does.
10. A fleet in which a bug occurred and was never caught always counts against the policy, in "on time", the median and the 90th.
11. Under `crash`, no device has more than one catch.
12. Up to and including its first catch, a device does exactly what it would do under `continue`.
13. A crash changes nothing on another device, or under another policy.
14. Every bug that falls short under the recommended policy and budget is named, and no other is.
15. A workload with too many call sites is refused, whatever the options, before it takes much memory.

## Other rules
- A workload is a description of call sites and their bugs, from which each device draws its own allocations. Recorded traces aren't read.
- A bug occurs exactly once, at a random place, in each run of `one_in` allocations at its site. A last, shorter run has it in proportion.
- A site's allocations are spread evenly over its time, each at a random moment in its own share. For a burst, add a site with a short `during`.
- An overflow or underflow happens as soon as its block is allocated. A use after free touches the block's first byte.
- A block that's larger than a page counts as sampled, and leaves its site unseen. So a site that has only such blocks keeps its boost.
- A block that isn't guarded is far from the slots, so its bugs never touch a guard by luck.
- Unused slots are handed out first, and then the one that was freed longest ago.
- A freed slot still traps after its quarantine, until it's reused. It also traps once the next block in it is freed, so a very late use can be caught there.
- A plan's times are rounded down to whole microseconds.
- Within one microsecond, frees come first, then uses after free, and then allocations in the plan's order of sites, and of a site's copies. Uses after free go in the order that their blocks were allocated, and one block's bugs in the plan's order.
- A free or an access that's due at the very end of a run, or later, doesn't happen.
- A hog's time counts from its allocation to its free, a crash or the end of the run, and leaves out the quarantine. The tables show each policy's three worst sites, and the JSON has them all.
- `alternate` starts on the right.
- Policies roll the same dice, so two with the same settings get the same results, whatever else is in the plan. Moving a workload, a site or a bug within its list redraws it.
- Workloads need different names, and so do policies. An unknown field in a plan is an error.
- Call sites have their own limit. The others come from the sizes of numbers: devices and slots are below 2^32, other numbers and times in microseconds are at most 2^60, and a fleet's allocations, counted once for each of their site's bugs, are below 2^62. With `--fleets`, that limit is on all the fleets together, after `--devices`, and the last seed is at most 2^63 - 1.
- A deadline is compared with a catch's exact microsecond, though the tables round times down.
- A policy is recommended its smallest budget that meets the goal, and can be the best, even if larger ones fail.
- A budget has no commas in a table. In a sentence it's written like any other count, as in "1 slot" or "1,024 slots".
