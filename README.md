# guardplan

Compares policies for putting a few sampled allocations against guard pages. You describe a fleet's
workloads and plant bugs in them. It runs a slot allocator on every device under every policy, and
reports how soon each bug was caught, why it was missed, and which long-lived blocks hogged slots.
With `--fleets`, it runs many fleets and recommends a budget.

    stet build -o guardplan
    ./guardplan examples/phones.json

```text
5,000 devices, seed 1

policy        slots used  bugs found  all found by  caught     missed     sampled  no slot  hogged
sparse             16/16         2/3             -      38  1,788,697     674,091     0.0%    8.5%
baseline           16/16         2/3             -     181  1,788,554   3,364,930     7.3%   41.5%
eager              16/16         2/3             -     500  1,788,235  16,804,533    71.1%   81.8%
right-only         16/16         1/3             -      68  1,788,667   3,364,930     7.3%   41.5%
by-bytes           16/16         2/3             -     469  1,788,266   1,705,674    10.8%   48.4%
unseen-first       16/16         3/3         1m27s     160  1,788,575   4,164,513    31.9%   63.6%
```

A table for each bug follows, and then the worst hogs. In this fleet, sampling five times as often
(`eager`) mostly fills the slots with hogs, `right-only` never sees the underflow, and only
`unseen-first` finds the bug at a call site that's seldom used.

That's 5,000 devices and about 17 billion allocations under each of six policies, and takes under a
tenth of a second on four cores.

    ./guardplan examples/phones.json --slots 4 --slots 16 --slots 64   # compare budgets
    ./guardplan examples/phones.json --devices 100 --seed 2 --json     # 100 for each workload

`--slots` leaves `unseen_reserve` alone. If that's the whole budget or more, only unseen sites get
slots.

It exits with 2 for a bad plan or option, and with 1 if it can't write its output.

## A plan
A plan is JSON, in a file or, with `-`, on standard input:

    ./guardplan - <<'PLAN'
    {
      "workloads": [{
        "name": "app", "devices": 1000, "duration": "1h",
        "sites": [{
          "name": "parser", "allocations": "50000..90000", "size": "8..64", "lifetime": "1ms..2s",
          "bugs": [{"name": "off by one", "one_in": 500, "access": {"overflow": "1"}}]
        }]
      }],
      "policies": [{"name": "plain", "slots": 8, "quarantine": "5s", "sampling": {"one_in": 1000}}]
    }
    PLAN

A range is in quotes, and is one value or `low..high`. Values are drawn evenly from it. So **a
`during` of `"5s"` is one instant,** and the first five seconds are `"0s..5s"`. Within an instant,
sites get slots in the plan's order, so the first can take them all.

Within one microsecond, frees come first. Uses after free come next, in the order that their blocks
were allocated. Allocations come last, in the plan's order of sites and of each site's copies. One
block's bugs go in the plan's order.

Each workload may have at most 1,000,000 call sites, counting every copy of every site. A plan with
more is refused before anything is simulated. The message gives the workload's place in the plan,
in which `workloads[0]` is the first.

| In | Field | Meaning | Default |
|-|-|-|-|
| the plan | `seed` | picks the fleet | 1 |
| | `page_bytes` | the size of a slot and of a guard, a power of two from 4096 to 65536 | 4096 |
| | `hog_after` | a guarded block whose lifetime is this or more is a hog, even if the run ends first | `"1m"` |
| a workload | `devices`, `duration` | how many devices run it, and for how long | |
| a call site | `allocations` | range: how many it makes on one device | |
| | `size`, `lifetime` | ranges: each block's bytes, and the time until it's freed | |
| | `during` | range: the part of the run that its allocations are spread over | all of it |
| | `alignment` | a power of two up to 4096 | 16 |
| | `copies` | how many separate call sites are like this one | 1 |
| | `bugs` | a list of the bugs that are planted in it | none |
| a bug | `one_in` | it occurs once in every so many of the site's allocations | |
| | `access` | `{"overflow": BYTES}`, `{"underflow": BYTES}` or `{"use_after_free": DELAY}`, each a range. It touches one byte, and 1 is the byte next to the block | |
| a policy | `slots` | each device's budget | |
| | `quarantine` | how long a freed slot stays unavailable | |
| | `sampling` | each allocation's chance: 1/N for `{"one_in": N}`, and its size over N for `{"per_bytes": N}` | |
| | `edge` | which guard a block is put against: `left`, `right`, `random`, or `alternate` at each call site | `random` |
| | `unseen_boost` | multiplies a call site's chance until it has had a block guarded on that device | 1 |
| | `unseen_reserve` | how many of the available slots are kept for such unseen sites | 0 |
| | `on_catch` | what a device does when it catches a bug: `continue`, or [`crash`](#when-a-catch-crashes-the-device) | `continue` |

## The report
All devices start together, so **first catch** is when the team would get its first report. That's
one lucky draw, so compare policies by **device-h/catch**, the device-hours that the bug's workload
ran for each catch. **devices** is how many caught it. In the summary:
- **bugs found** and **all found by** cover only the bugs that occurred at least once in the fleet.
  A line under the summary says how many were left out, and each still has its table and its entry
  in the JSON.
- **no slot** is the refused samples over the samples that fit in a page, or `-` if none fit.
- **hogged** is the share of the budget's time that hogs held. A hog's time runs from its allocation
  to its free, a crash or the end of the run, and leaves out the quarantine.

Each miss has the first of these reasons that applies. If a crash came before its allocation, only
"run ended" does.

| Column | In JSON | Why |
|-|-|-|
| not sampled | `not_sampled` | The policy didn't pick the allocation. |
| too large | `too_large` | The block is larger than a page. |
| no slot | `no_slot` | Every slot was live, in quarantine or reserved. |
| short | `short_of_guard` | The access stayed in its slot, because of the edge or the alignment. |
| jumped | `past_guard` | It jumped over the guard, and landed where nothing traps. |
| run ended | `run_ended` | The use after free was still to come, or the device crashed before the access. |
| reused | `slot_reused` | By then, another block was live in the slot. |

An access to a slot that has never been used is a miss. So **a larger budget can catch fewer** of the
accesses that jump a guard: on a quiet device, an overflow of `4097..8192` at the right edge may
often be caught with 4 slots, and never with 64.

## When a catch crashes the device
If a caught bug kills your program, give the policy `"on_catch": "crash"`. A device then stops at its
first catch of any bug, and doesn't restart. A miss never stops it. A plan may mix both kinds of
policy.
- **Nothing happens after the access,** even in the same microsecond.
- **The misused block** counts as sampled and guarded.
- **A hog** that's live at the crash holds its slot until then. It's still a hog, but isn't counted
  "at the end".
- **hogged**, **mean slots** and **device-h/catch** go by every device's whole planned duration, so
  that rows can be compared.
- **The occurrences that a crash cuts off are missed,** as "run ended", with no reason of their own.
  So every policy still has the same ones. A bug that's caught early can hide a later one, which
  then counts as not found, with `--fleets` too.
- **An early bug can make a weaker policy look best,** since its devices live to meet the later
  bugs, and device-h/catch is the same for all policies that crash every device. To judge a later
  bug, run the plan without the earlier one.

## Choosing a budget
One fleet is one lucky draw. With 64 slots and seed 1, `baseline` finds every bug and `eager`
doesn't, but over seeds 1 to 100, `baseline` does so 6 times and `eager` 14. So run many fleets, with
each budget that you could afford, and say how soon and how surely you need the bugs found:

    ./guardplan examples/phones.json --fleets 100 --deadline 10m --slots 4 --slots 8 --slots 16

```text
100 fleets of 5,000 devices, seeds 1 to 100

policy           on time  median    90th  caught       missed         sampled  no slot  hogged
...
unseen-first@4    60/100   5m51s  52m05s   7,538  180,315,510  21,821,024,977    99.7%   66.1%
unseen-first@8    98/100   1m38s   5m28s  11,415  180,311,633     938,387,432    86.3%   63.2%
unseen-first@16  100/100   54.4s   2m29s  17,608  180,305,440     416,469,939    31.6%   63.5%
...

Goal: every bug found by 10m0s, in 90% of fleets
policy        smallest budget  larger that fail
...
by-bytes                 none                 -
unseen-first                8                 -
Best: unseen-first, with 8 slots.
```

- **Only the budgets tried are compared:** those of `--slots`, or else each policy's own. Here 6
  slots might do too, so try the budgets in between.
- **Few fleets give a rough answer.** A budget that's on time in only 80% of all fleets still meets
  a goal of 90% more than a third of the time, if you run just 10. Run more when a row is near the
  goal.
- **A recommendation rests only on the fleets counted,** which may be few of those run. If bugs
  occurred in just 2 of 100, then being on time in those two meets any goal.

| Option | Meaning | Default |
|-|-|-|
| `--fleets N` | 1 to 10,000 fleets, with consecutive seeds from `--seed` or the plan's | |
| `--deadline TIME` | a catch at or before this time is on time | any catch is |
| `--goal PERCENT` | how many in 100 of the counted fleets have to be on time, 1 to 100 | 90 |

The last two need `--fleets`. `--devices` and `--slots` apply to each fleet.

A fleet's time for a bug is its first catch, or `never`. In the summary, it's the latest among the
bugs that occurred in that fleet. A row counts only the fleets in which one of its bugs occurred.
- **on time** is the fleets that made the deadline, over those counted. `never` isn't on time.
- **median** and **90th** are numbers ceil(n/2) and ceil(9n/10) of the n counted times, in order
  with `never` last. They ignore the deadline, and are `-` if no fleet is counted.
- **caught**, **missed**, **sampled** and **no slot** cover all the fleets' whole runs, and
  **hogged** is the mean of their shares.
- **smallest budget** is the smallest that meets the goal, without rounding, and with at least one
  fleet counted. More slots can catch fewer bugs, so any **larger that fail** are listed too.
- **Best** meets the goal with the fewest slots, even if its larger budgets fail. Ties go to fewer
  samples, then to the plan's order. If no policy meets it, the report says so, and the exit code is
  still 0.

The best policy can still be blind to a rare bug, since a fleet that never had that bug can be on
time without it. So a line follows for each bug that falls short, in the order of their tables:

```text
Best: right, with 4 slots.
Short of the goal: under, at app/codec, on time in 0/6 fleets.
```

A bug falls short if, in its own table, the best policy at its recommended budget is on time in less
than the goal's share of the fleets counted, without rounding. One that occurred in no fleet gets no
line.

With `--json`, `never`, `none`, an absent time or deadline, and no best are all `null`. It has each
bug's figures, but doesn't list those that fall short.

## Speed
The time goes by the number of samples and call sites, since allocations that aren't sampled are
never visited. So a policy that samples nearly everything is slow.

`--fleets` runs its fleets in turn. So N of them take about N times as long as one, and need little
more memory, apart from a time for each fleet in each row of the report.

Devices are run in **squads** of eight, one in each lane of the processor's vectors. Policies that
sample alike share that work, unless they have a boost and different pools. On four cores:

| Plan | With AVX-512 | With AVX2 | Memory |
|-|-|-|-|
| `examples/many_sites.py`: 20,000 devices, 880 call sites each, 12 policies | 2.4 s | 5.7 s | 9.5 MB |
| `examples/phones.json --devices 20000 --slots 4 --slots 16 --slots 64` | 1.5 s | 4.7 s | 6 MB |

In these cases a policy is run **one device at a time** instead, which gives the same report and can
be ten times slower:
- It has more than 256 slots.
- A run lasts 2^48 microseconds (nearly nine years) or more, or a site makes 2^48 allocations.
- The workload has too many call sites for the length of its run. That's about 60,000 for an hour,
  or 1,000 for three months.
- Over 100,000 samples fall in one microsecond, or fewer if the devices' bursts don't line up.
- It has a boost, and many seldom-sampled sites each have a `during` of their own.
- It has a boost, and much of the workload comes in bursts that last only a few microseconds.
- It has `crash`, and the workload has only one squad, or half or more of its first few devices
  crash.

Otherwise under `crash`, each squad that has a catch is run again one device at a time. So the
phones example takes about twice as long if all its policies crash. It's slowest when most squads
have a catch, but most devices run on for long. What a device would have done after its crash costs
little.

## Memory
Memory doesn't grow with the number of allocations, or with devices beyond the first few hundred. It
grows with:
- **Call sites, times cores.** Each core holds all of a workload's call sites, at about 100 bytes
  each for one device, or 700 for a squad.
- **Sites that have hogs or bugs, times the report's rows,** which are its policies times its
  budgets.
- **Slots in use,** and uses after free that are still to come. An unused budget costs next to
  nothing.

So a plan within the limits can still need gigabytes. These were measured on four cores:

| Plan | Memory |
|-|-|
| 1,000,000 call sites, 100 devices for an hour, which are run one at a time | 0.4 GB |
| the same for 10 seconds, which are run in squads | 2.7 GB |
| 10,000 sites that all have hogs, 1,000 devices, 12 policies with 8 budgets each | 3.2 GB |

## What's proved
Most plans are run in [squads](#speed), and the rest one device at a time. A proof covers both ways
unless it names one. None shows that the program finishes. What's **checked** is tested on every
run, and stops the program if it's false.

### No policy exceeds its budget
- **Proved:** each policy's results come only from pools that have its budget and its quarantine,
  and the plan's page size. No pool uses more slots than its budget, counting those in quarantine,
  and the report never says that one did.
- **Proved:** the allocator never hands out a slot that's live or in quarantine. A block that it's
  offered gets one exactly when more are available than the block has to leave in reserve.
- **Checked:** the allocator is offered blocks in order of time, and no access is made in its past.
- **Only tested:** that it's told the right time for each free, and which call sites are still
  unseen, and so may use the reserve.
- **Only tested:** that a squad refuses a sample only if no slot was available to it. While the
  slots are full, a squad counts samples as "no slot" without offering them to the allocator.

### A catch is an access to a guard or a freed slot
- **Proved:** an access is counted as a catch exactly when its address is in a guard or a freed slot
  at that time. Nothing else counts a catch.
- **Proved:** a bug's block is aligned, inside the slot that it was given, and as near to a guard as
  its alignment allows.
- **Proved:** an overflow or an underflow is made as its block is allocated, at a distance in the
  plan's range. A use after free is made at the block's first byte, after a delay in the plan's
  range.
- **Only tested:** which guard a policy picks, the order of things within one microsecond, that every
  access that's due is made, and the reason that's given for a miss.
- **Only tested:** that "first catch" is the time of the earliest catch. "All found by" and the times
  of `--fleets` rest on that.

### Each occurrence is counted once
- **Checked:** on each device, each bug's catches and misses add up to the occurrences that were
  planted. "Not sampled" is counted from the gaps between samples, so losing an occurrence after it
  was sampled stops the program. Given that check, it's proved that the report's catches and misses
  add up too.
- **Proved:** counting a bug's occurrences by arithmetic gives what visiting each allocation would.
- **Proved** of squads: the vector code flags every allocation that it looks at and that has a bug,
  and leaves it to the exact code. Each occurrence that's played gets one verdict, at once or when
  its use after free is made.
- **Only tested:** finding the samples, which includes handing the flagged ones to the exact code.

### Every policy gets identical workloads
- **Proved:** a device's allocations and bugs depend only on its workload and its random numbers, or
  "dice", and policies can only read them. A squad's exact code draws the same ones as a single
  device that has those dice.
- **Checked:** all policies end up with the same number of each bug's occurrences. In a squad, a
  block's times are the workload's whenever its bugs are played.
- **Only tested:** that a device gets the same dice in a squad as by itself.
- **Only tested:** that a squad's vector code, which works in floats, finds the same samples, times,
  sizes and lifetimes as its exact code. The tests rig dice to land on either side of the rolls at
  which the exact answer changes, where an error bound that's too tight would show.

### A hog is a guarded block with a long lifetime
- **Proved** without squads: placing a sample adds a hog to its site's count exactly when the block
  is counted as guarded and its lifetime is the run's `hog_after` or more.
- **Checked:** a workload's hogs hold no more than all of the budget's time.
- **Only tested:** that squads count the same hogs, how long each one holds its slot, that a run gets
  the plan's `hog_after`, and the counts, shares and means in the report.

### A catch crashes the device
- **Proved** without squads: under `crash`, a device has at most one catch, and crashes exactly when
  it has one. It guards no block after that. Under `continue`, no device crashes.
- **Only tested:** that the same holds in squads, which are run again one device at a time if they
  have a catch.
- **Only tested:** that a device does what it would under `continue` until it crashes, and that no
  other device or policy is affected. So are the hogs' times and the reasons for misses at a crash.
- **Only tested:** that a plan whose devices crash early takes about as long as it does one device
  at a time.

### Many fleets, and the recommendation
- **Proved:** `--fleets N` makes exactly N plain runs of one plan, with consecutive seeds.
- **Proved:** each of those runs in which a bug occurred and was never caught counts against the
  policy in its summary row. It's counted and isn't on time. If such runs are over half of those
  counted, the median is `never`, and if they're over a tenth, so is the 90th.
- **Proved:** given a fleet's bugs, its time is the latest first catch among those that occurred.
  Given the fleets' times and a deadline, "on time", the median and the 90th are as described above.
- **Proved:** given each policy's rows, its recommended budget meets the goal, no smaller one does,
  and `none` means that none does. Exactly the larger ones that fail are listed, ascending. The best
  policy is as described above, and there is one if any meets the goal.
- **Proved:** given a row's figures for each bug, exactly the bugs that fall short are picked, in
  order. They include any that occurred and was never on time.
- **Only tested:** that those steps are given the right bugs, rows and options, the sums and the
  mean, and printing them. Random plans are compared with a plain version that keeps every report,
  and their "Short of the goal" lines with the printed tables.

### Also only tested
- Each occurrence gets the right verdict. A thousand small, crowded devices are compared with a
  plain version that visits every microsecond and every allocation.
- A squad gets exactly the totals of its devices, run one at a time. Hundreds of random fleets are
  compared, with every page size and with budgets up to 256. The two plans under "Speed" have to
  match saved reports, which came from one device at a time.
- A fleet's totals have each of its devices once, and each catch or miss is reported under the right
  bug and policy.
- A site's allocations are spread evenly, and samples are as frequent as their policy says.
- The report is the same on one core as on several.
- Reading plans, which includes refusing too many call sites, and printing reports.
