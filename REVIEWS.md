# Reviews

## 2027-01-08, at 5761ec7
One bug was found, which costs time. No wrong answer or panic was seen.

### Bug: under `crash`, a use after free with a long quarantine takes minutes where seconds would do
**Input.** Save this as slow.json, and run `guardplan slow.json --fleets 10 --slots 256`.

```json
{"workloads": [{"name": "app", "devices": 5000, "duration": "1h", "sites": [
  {"name": "parser", "allocations": "100000000", "size": "16", "lifetime": "1ms",
   "bugs": [{"name": "late", "one_in": 10, "access": {"use_after_free": "1s"}}]}]}],
 "policies": [{"name": "p", "slots": 256, "quarantine": "10m", "sampling": {"one_in": 10},
   "on_catch": "crash"}]}
```

**The right answer** is the same report in a few seconds. Every device crashes about a second into
its hour, and README.md says that "the time goes by the number of samples and call sites". With one
more slot, the program reports exactly as many samples and catches in 2.3 s. README.md's slow case
for `crash` is the opposite one, in which "most devices run on for long".

**What it did.** It took 5 min 24 s on four cores, about 140 times as long.

| Run | Samples reported | Time |
|-|-|-|
| `--fleets 10 --slots 256` | 139,497,662 | 324 s |
| `--fleets 10 --slots 257` | 139,497,662 | 2.3 s |
| no options | 13,948,881 | 32 s |
| `--slots 257` | 13,948,881 | 0.3 s |
| no options, and a quarantine of `5s`, which gives the same report | 13,948,881 | 0.5 s |

It isn't special to 256 slots: on 64 devices, 64 slots took as long as 256.

### For the owner to decide
These are all documented, but could mislead someone who's choosing a policy. The first three were
seen in one plan: 1,000 devices for an hour, with `crash`, 16 slots and the right edge. Two sites
each make 10,000 blocks of 16 bytes and overflow every one by 1, the first during `0s..1m` and the
second during `30m..1h`.

1. **Under `crash`, the weakest policy can be recommended,** because an early bug hides a later one.
   With `--fleets 20`, sampling 1 in 10 and 1 in 500 are both on time in 0/20 and get `none`. 1 in
   10,000 gets 20/20 and is "Best", only because it often misses the first bug. Nothing in the report
   says that a crash was the reason. Should it?
2. **Occurrences after a crash are missed as "run ended",** which is NOTES.md's open question. At 1 in
   10, the second bug has 10,000,000 such misses, though no device lived to reach it. For a use after
   free, they can't be told from those of a run that was too short.
3. **device-h/catch can't tell policies apart once every device crashes.** 1 in 10 and 1 in 500 both
   show 1.00, though the second passes over about 55 times as many occurrences before its catches.
   The ticket asks for this, but it's the column that README.md says to compare policies by.
4. **A slot that has never been used doesn't trap,** so a larger budget can catch less. With 100
   devices that each guard 50 short-lived blocks, an overflow of `4097..8192` at the right edge was
   caught 3,500 times with 4 slots, and never with 64. An allocator that keeps its unused slots
   inaccessible would catch them.

### What was tried, and held
- About 5,000 small, crowded random plans matched a Python model that visits every allocation, in
  their counts, reasons for misses, first catches and hogs. They mixed `crash` and `continue`, with
  many ties in a microsecond. The model copies the program's way of drawing random numbers.
- About 2,200 larger plans, with times and sizes up to 2^60 and budgets on both sides of 256, gave
  the same JSON as a scratch build that never uses squads.
- About 2,000 runs of `--fleets` matched rows and advice that were worked out from plain runs.
- Bad values of `on_catch`, repeated keys, odd times, control characters in names, plans that were
  empty, cut short or doubled, links, pipes, a full output device, and a report piped back in.
- 50,000 boosted call sites, 20,000 different `during`s, 1,000 bugs at one site, 2^55 allocations
  and 10 million devices. Each took a few seconds at most.
- The phones example gives the results that README.md shows, with and without `--fleets`.
