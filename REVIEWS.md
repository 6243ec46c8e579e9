# Reviews

## 2027-01-08, at 5761ec7
One bug was found, which costs time. No wrong answer or panic was seen.

### Bug: under `crash`, a use after free with a long quarantine takes minutes where seconds would do
**Input.** Save this as slow.json, and run `guardplan slow.json --fleets 10 --slots 256`.

```json
{"workloads": [{"name": "app", "devices": 5000, "duration": "1h", "sites": [
  {"name": "parser", "allocations": "100000000", "size": "16", "lifetime": "1ms",
   "bugs": [{"name": "late", "one_in": 10, "access": {"use_after_free": "1s"}}]}]}],
 "policies": [{"name": "p", "slots": 256, "quarantine": "10m", "sampling": {"one_in": 10},
   "on_catch": "crash"}]}
```

**The right answer** is the same report in a few seconds. Every device crashes about a second into
its hour, and README.md says that "the time goes by the number of samples and call sites". With one
more slot, the program reports exactly as many samples and catches in 2.3 s. README.md's slow case
for `crash` is the opposite one, in which "most devices run on for long".

**What it did.** It took 5 min 24 s on four cores, about 140 times as long.

| Run | Samples reported | Time |
|-|-|-|
| `--fleets 10 --slots 256` | 139,497,662 | 324 s |
| `--fleets 10 --slots 257` | 139,497,662 | 2.3 s |
| no options | 13,948,881 | 32 s |
| `--slots 257` | 13,948,881 | 0.3 s |
| no options, and a quarantine of `5s`, which gives the same report | 13,948,881 | 0.5 s |

It isn't special to 256 slots: on 64 devices, 64 slots took as long as 256.

### For the owner to decide
These are all documented, but could mislead someone who's choosing a policy. The first three were
seen in one plan: 1,000 devices for an hour, with `crash`, 16 slots and the right edge. Two sites
each make 10,000 blocks of 16 bytes and overflow every one by 1, the first during `0s..1m` and the
second during `30m..1h`.

1. **Under `crash`, the weakest policy can be recommended,** because an early bug hides a later one.
   With `--fleets 20`, sampling 1 in 10 and 1 in 500 are both on time in 0/20 and get `none`. 1 in
   10,000 gets 20/20 and is "Best", only because it often misses the first bug. Nothing in the report
   says that a crash was the reason. Should it?
2. **Occurrences after a crash are missed as "run ended",** which is NOTES.md's open question. At 1 in
   10, the second bug has 10,000,000 such misses, though no device lived to reach it. For a use after
   free, they can't be told from those of a run that was too short.
3. **device-h/catch can't tell policies apart once every device crashes.** 1 in 10 and 1 in 500 both
   show 1.00, though the second passes over about 55 times as many occurrences before its catches.
   The ticket asks for this, but it's the column that README.md says to compare policies by.
4. **A slot that has never been used doesn't trap,** so a larger budget can catch less. With 100
   devices that each guard 50 short-lived blocks, an overflow of `4097..8192` at the right edge was
   caught 3,500 times with 4 slots, and never with 64. An allocator that keeps its unused slots
   inaccessible would catch them.

### What was tried, and held
- About 5,000 small, crowded random plans matched a Python model that visits every allocation, in
  their counts, reasons for misses, first catches and hogs. They mixed `crash` and `continue`, with
  many ties in a microsecond. The model copies the program's way of drawing random numbers.
- About 2,200 larger plans, with times and sizes up to 2^60 and budgets on both sides of 256, gave
  the same JSON as a scratch build that never uses squads.
- About 2,000 runs of `--fleets` matched rows and advice that were worked out from plain runs.
- Bad values of `on_catch`, repeated keys, odd times, control characters in names, plans that were
  empty, cut short or doubled, links, pipes, a full output device, and a report piped back in.
- 50,000 boosted call sites, 20,000 different `during`s, 1,000 bugs at one site, 2^55 allocations
  and 10 million devices. Each took a few seconds at most.
- The phones example gives the results that README.md shows, with and without `--fleets`.

## 2027-01-08, a second review, at b6400a9
No new bug was found. The code is the same as at 5761ec7, and the slow case above is still there: on
1,000 devices it took 7.7 s with 256 slots, and 0.1 s with 257.

### For the owner to decide
Each of these follows the documented rules, but could mislead or hurt a user. The plans have 1,000
devices for an hour, blocks of 16 bytes that live for `1us`, and no quarantine, unless they say
otherwise.

1. **"Best" can be a policy that can never catch one of the bugs.** One site makes 10,000 blocks and
   overflows 1 in 100. Another makes one block, and underflows 1 in 20,000. Both bugs are by one byte.
   With `--fleets 100`, a right-edge policy with 4 slots that samples 1 in 1,000 gets 94/100, and is
   "Best" under "Goal: every bug found, in 90% of fleets". It caught the underflow in 0 of the 6
   fleets that had it, and the other 94 count as finding every bug. Only that bug's own table shows
   it. Should the recommendation name a bug that the policy never caught?
2. **A recommendation can rest on very few fleets, however many were run.** With one block on each
   device and a bug in 1 of 100,000, `--fleets 100` counted 2 fleets and named a "Best". The summary
   says `2/2` and that 98 were left out, but the recommendation says "in 90% of fleets".
3. **`"during": "5s"` means one instant, and not the first five seconds.** A site with 10,000 blocks
   that live for `1ms`, sampled 1 in 10 into 16 slots, then shows 98.4% "no slot" and 164 catches.
   With `"0s..5s"` it shows 0.0% and 9,886. That follows from README.md's rule for ranges, but it's an
   easy slip, and nothing warns of it.
4. **In such an instant, the site that's listed first takes every slot.** Two sites each make 1,000
   blocks with `"during": "0s"`, under the same policy. A bug in 1 of 100 blocks at one of them was
   caught 164 times when its site came first, and never when it came second. README.md gives this
   order only under `crash`.
5. **A plan that's within the limits can use up the machine's memory.** `"copies": 4294967295` on
   one device grew to 23 GB in 29 s and was killed, with no message. **Don't rerun that on a shared
   machine:** setting `STET_MEMORY` didn't stop it. It isn't listed as a bug, since no real program
   has that many call sites, and 10 million took 1 GB and 3 s. Nearer to real use, 10,000 sites that
   each make 1,000 blocks living `1m..2m`, under 12 policies with 8 budgets, took 2.8 GB. README.md's
   only figures for memory are under 10 MB.

### What was tried, and held
The first review's model shared the program's random numbers, so this one looked at the draws
themselves, and at the printed tables, other processors and speed.

- 600 random plans, on 100,000 devices each, were compared with a Python model that has its own
  random numbers. About 4,900 averages of samples, refusals, hogs, catches and reasons for misses
  differed only by chance. The one outlier went away with a larger sample.
- For 1,500 plans with up to three workloads, the figures in a plain run's tables matched the JSON,
  the hogs' shares agreed with their mean slots, and one core gave the same JSON as three.
- 860 plans gave the same JSON with AVX-512, with AVX2 alone, and in a scratch build without squads.
- Nine minutes of random plans, and about 30 shapes picked by hand, were timed against that scratch
  build. They had boosts, bursts, `crash`, and up to 300,000 call sites or 5,000 policies. None took
  more than five times as long in squads, give or take a tenth of a second.
- 2,000 workloads in 100 fleets, and the phones example with 300 budgets on 100 devices a workload,
  each took a few seconds. The phones example takes about twice as long under `crash`, as README.md
  says.
- A byte order mark, UTF-16, two kinds of sampling or access at once, nulls, fractions, about 30
  ways to write a time, negative seeds, repeated and unsorted `--slots`, no sites, no slots, wide
  characters, and names that repeat or look like `a@4`. Each was read rightly or refused cleanly.
