# guardplan

guardplan helps a team decide how much memory to set aside for catching rare memory bugs on its
customers' devices, and how best to use it. You describe what your program allocates, and plant bugs
in that description. guardplan simulates a fleet of thousands of devices, and reports how soon each
bug was caught and why it was missed.

The bugs are caught by **guard pages**, which are pages of memory that trap any access. Each device
has a few **slots**, and each slot is a page between two guards. Their number is the device's
**budget**. The allocator **samples** a few allocations at random, and puts each of those blocks in
a slot, against one of its guards, so that an overflow or an underflow on that side can trap. A
freed slot traps too, which catches a use after free, and it isn't reused until it has waited out a
**quarantine**.

Slots are scarce. A **hog** is a long-lived block that keeps one from everything else. Busy call
sites also get nearly all of the samples, so it can pay to favor a site that's **unseen**, which
means that it hasn't yet had a block guarded on that device.

A **policy** is one choice of budget, quarantine, sampling, side and preference for unseen sites. A
**workload** lists a program's call sites and their bugs, and says how many devices run it. You
write both in a [plan](#a-plan).

## Comparing policies
Build the program, and run the example plan, which has six policies and three bugs:

    stet build -o guardplan
    ./guardplan examples/phones.json

```text
5,000 devices, seed 1

policy        slots used  bugs found  all found by  caught     missed     sampled  no slot  hogged
sparse             16/16         2/3             -      38  1,788,697     674,091     0.0%    8.5%
baseline           16/16         2/3             -     181  1,788,554   3,364,930     7.3%   41.5%
eager              16/16         2/3             -     500  1,788,235  16,804,533    71.1%   81.8%
right-only         16/16         1/3             -      68  1,788,667   3,364,930     7.3%   41.5%
by-bytes           16/16         2/3             -     469  1,788,266   1,705,674    10.8%   48.4%
unseen-first       16/16         3/3         1m27s     160  1,788,575   4,164,513    31.9%   63.6%
```

"No slot" is the share of samples that were turned away for lack of one, and "hogged" is the share
of the slots' time that hogs held. [The report](#the-report) goes on with a table for each bug, and
then the worst hogs.

In this fleet, sampling five times as often as `baseline` (`eager`) mostly fills the slots with
hogs. `right-only` never sees the underflow, and only `unseen-first` finds the bug at a call site
that's seldom used.

## Choosing a budget
One fleet is one lucky draw. With 64 slots and seed 1, `baseline` finds every bug and `eager`
doesn't, but over seeds 1 to 100, `baseline` does so 6 times and `eager` 14. So run many fleets,
with each budget that you could afford, and say how soon and how surely you need the bugs found. This
example can take a minute or so:

    ./guardplan examples/phones.json --fleets 100 --deadline 10m --slots 4 --slots 8 --slots 16

```text
100 fleets of 5,000 devices, seeds 1 to 100

policy           on time  median    90th  caught       missed         sampled  no slot  hogged
...
unseen-first@4    60/100   5m51s  52m05s   7,538  180,315,510  21,821,024,977    99.7%   66.1%
unseen-first@8    98/100   1m38s   5m28s  11,415  180,311,633     938,387,432    86.3%   63.2%
unseen-first@16  100/100   54.4s   2m29s  17,608  180,305,440     416,469,939    31.6%   63.5%
...

Goal: every bug found by 10m0s, in 90% of fleets
policy        smallest budget  larger that fail
...
by-bytes                 none                 -
unseen-first                8                 -
Best: unseen-first, with 8 slots.
```

A row such as `unseen-first@8` is one policy with one budget. That one found every bug within ten
minutes in 98 of the 100 fleets, and 4 slots did so in only 60. So 8 is the smallest budget tried
that meets the goal. [The report on many fleets](#the-report-on-many-fleets) explains each column.

- **Only the budgets tried are compared:** those of `--slots`, or else each policy's own. Here 6
  slots might do too, so try the budgets in between.
- **Few fleets give a rough answer.** A budget that's on time in only 80% of all fleets still meets
  a goal of 90% more than a third of the time, if you run just 10. Run more when a row is near the
  goal.
- **A recommendation rests only on the fleets counted,** which may be few of those run. If bugs
  occurred in just 2 of 100, then being on time in those two meets any goal.

## What's proved, checked and tested
Devices are simulated in two ways, which have to give the same report. Most plans are run in
[squads](#speed) of eight devices, and the rest one device at a time. A proof covers both ways
unless it names one. No proof shows that the program finishes.

### Proved for every plan
- **No policy exceeds its budget,** counting the slots in quarantine. Its results come only from
  allocators that have its budget, its quarantine and the plan's page size.
- **A slot is never handed out while it's live or in quarantine.** A block that's offered to the
  allocator gets one exactly when more are available than it has to leave in reserve.
- **An access counts as a catch exactly when it touches a guard or a freed slot.** Nothing else
  counts as one. A bug's block is aligned, in its own slot, and as near to a guard as its
  alignment allows. Any access that's made has a time and a place that the plan allows.
- **No policy can change a device's allocations or bugs.** They depend only on its workload and its
  random numbers.
- **Skipping allocations loses no occurrence of a bug,** since counting them by arithmetic gives
  what visiting each would. One that a squad simulates gets a single verdict, at once or when its
  use after free is made.
- **When devices are run one at a time,** a block is counted as a hog exactly when it's guarded and
  its lifetime reaches the run's threshold. Under `crash`, a device crashes exactly when it has a
  catch, and then catches and guards nothing more. Under `continue`, it never crashes.
- **`--fleets N` makes exactly N plain runs,** with consecutive seeds. A fleet in which a bug
  occurred and was never caught always counts against the policy in the summary.
- **The recommendation follows [its rules](#the-report-on-many-fleets), if each step is given the
  right figures.** The steps are a fleet's time, "on time", the median and the 90th, the smallest
  budget, the larger ones that fail, the best policy, and the bugs that fall short.

### Checked on every run
The program stops if any of these is false.
- On each device, each bug's catches and misses add up to the occurrences that were planted. Given
  that, it's proved that the report's add up too.
- All policies get the same number of each bug's occurrences.
- The allocator is offered blocks in order of time, and no access is made in its past. In a squad, a
  block whose bugs are simulated has the times that its workload gives it.
- A workload's hogs hold no more than all of the budget's time.

### Only tested
- **The rest of what a device does** is compared with a plain version that visits every microsecond
  and every allocation. That covers making each free and access that's due, in order, which sites
  are unseen, the reasons for misses, how long hogs hold their slots, and what a crash cuts off. It
  also covers the time of the first catch, on which "all found by" and the times of `--fleets` rest.
- **Squads** are compared with their devices run one at a time, on hundreds of random fleets and the
  two plans under "Speed". Only tests show that they get the same random numbers, and the same
  samples, refusals, hogs and crashes.
- **The random choices** are tested to spread allocations evenly, and to sample and pick guards as
  the policy says.
- **A crash** is tested to change nothing before it, on another device or under another policy, and
  not to make a run much slower than one device at a time.
- **Reading plans, adding up results and printing them** are only tested. That includes refusing too
  many call sites, giving each proved step the right settings and figures, and getting the same
  report on one core as on several.

## Options
| Option | Meaning | Default |
|-|-|-|
| `--json` | print JSON in place of tables | |
| `--seed N` | picks another fleet | the plan's |
| `--devices N` | how many devices run each workload | the plan's |
| `--slots N` | a budget to try with every policy. Repeat it to compare budgets | each policy's own |
| `--fleets N` | 1 to 10,000 fleets, with consecutive seeds from `--seed` or the plan's | |
| `--deadline TIME` | a catch at or before this time is on time | any catch is |
| `--goal PERCENT` | how many in 100 of the counted fleets have to be on time, 1 to 100 | 90 |

The last two need `--fleets`. `--devices` and `--slots` apply to each fleet.

`--slots` leaves `unseen_reserve` alone. If that's the whole budget or more, only unseen sites get
slots.

The program exits with 2 for a bad plan or option, and with 1 if it can't write its output.

## A plan
A plan is JSON, in a file or, with `-`, on standard input:

    ./guardplan - <<'PLAN'
    {
      "workloads": [{
        "name": "app", "devices": 1000, "duration": "1h",
        "sites": [{
          "name": "parser", "allocations": "50000..90000", "size": "8..64", "lifetime": "1ms..2s",
          "bugs": [{"name": "off by one", "one_in": 500, "access": {"overflow": "1"}}]
        }]
      }],
      "policies": [{"name": "plain", "slots": 8, "quarantine": "5s", "sampling": {"one_in": 1000}}]
    }
    PLAN

A range is in quotes, and is one value or `low..high`. Values are drawn evenly from it. So **a
`during` of `"5s"` is one instant,** and the first five seconds are `"0s..5s"`. Within an instant,
sites get slots in the plan's order, so the first can take them all.

An overflow or an underflow happens as soon as its block is allocated. A use after free touches the
block's first byte, and its delay counts from the free.

Within one microsecond, frees come first. Uses after free come next, in the order that their blocks
were allocated. Allocations come last, in the plan's order of sites and of each site's copies. One
block's bugs go in the plan's order.

Each workload may have at most 1,000,000 call sites, counting every copy of every site. A plan with
more is refused before anything is simulated. The message gives the workload's place in the plan,
in which `workloads[0]` is the first.

| In | Field | Meaning | Default |
|-|-|-|-|
| the plan | `seed` | picks the fleet | 1 |
| | `page_bytes` | the size of a slot and of a guard, a power of two from 4096 to 65536 | 4096 |
| | `hog_after` | a guarded block whose lifetime is this or more is a hog, even if the run ends first | `"1m"` |
| a workload | `devices`, `duration` | how many devices run it, and for how long | |
| a call site | `allocations` | range: how many it makes on one device | |
| | `size`, `lifetime` | ranges: each block's bytes, and the time until it's freed | |
| | `during` | range: the part of the run that its allocations are spread over | all of it |
| | `alignment` | a power of two up to 4096 | 16 |
| | `copies` | how many separate call sites are like this one | 1 |
| | `bugs` | a list of the bugs that are planted in it | none |
| a bug | `one_in` | it occurs once in every so many of the site's allocations | |
| | `access` | `{"overflow": BYTES}`, `{"underflow": BYTES}` or `{"use_after_free": DELAY}`, each a range. It touches one byte, and 1 is the byte next to the block | |
| a policy | `slots` | each device's budget | |
| | `quarantine` | how long a freed slot stays unavailable | |
| | `sampling` | each allocation's chance: 1/N for `{"one_in": N}`, and its size over N for `{"per_bytes": N}` | |
| | `edge` | which guard a block is put against: `left`, `right`, `random`, or `alternate` at each call site | `random` |
| | `unseen_boost` | multiplies a call site's chance until it has had a block guarded on that device | 1 |
| | `unseen_reserve` | how many of the available slots are kept for such unseen sites | 0 |
| | `on_catch` | what a device does when it catches a bug: `continue`, or [`crash`](#when-a-catch-crashes-the-device) | `continue` |

## The report
All devices start together, so **first catch** is when the team would get its first report. That's
one lucky draw, so compare policies by **device-h/catch**, the device-hours that the bug's workload
ran for each catch. **devices** is how many caught it. In the summary:
- **bugs found** and **all found by** cover only the bugs that occurred at least once in the fleet.
  A line under the summary says how many were left out, and each still has its table and its entry
  in the JSON.
- **no slot** is the refused samples over the samples that fit in a page, or `-` if none fit.
- **hogged** is the share of the budget's time that hogs held. A hog's time runs from its allocation
  to its free, a crash or the end of the run, and leaves out the quarantine.

Each miss has the first of these reasons that applies. If a crash came before its allocation, only
"run ended" does.

| Column | In JSON | Why |
|-|-|-|
| not sampled | `not_sampled` | The policy didn't pick the allocation. |
| too large | `too_large` | The block is larger than a page. |
| no slot | `no_slot` | Every slot was live, in quarantine or reserved. |
| short | `short_of_guard` | The access stayed in its slot, because of the edge or the alignment. |
| jumped | `past_guard` | It jumped over the guard, and landed where nothing traps. |
| run ended | `run_ended` | The use after free was still to come, or the device crashed before the access. |
| reused | `slot_reused` | By then, another block was live in the slot. |

An access to a slot that has never been used is a miss. So **a larger budget can catch fewer** of the
accesses that jump a guard: on a quiet device, an overflow of `4097..8192` at the right edge may
often be caught with 4 slots, and never with 64.

## The report on many fleets
A fleet's time for a bug is its first catch, or `never`. In the summary, it's the latest among the
bugs that occurred in that fleet. A row counts only the fleets in which one of its bugs occurred.
- **on time** is the fleets that made the deadline, over those counted. `never` isn't on time.
- **median** and **90th** are numbers ceil(n/2) and ceil(9n/10) of the n counted times, in order
  with `never` last. They ignore the deadline, and are `-` if no fleet is counted.
- **caught**, **missed**, **sampled** and **no slot** cover all the fleets' whole runs, and
  **hogged** is the mean of their shares.
- **smallest budget** is the smallest that meets the goal, without rounding, and with at least one
  fleet counted. More slots can catch fewer bugs, so any **larger that fail** are listed too.
- **Best** meets the goal with the fewest slots, even if its larger budgets fail. Ties go to fewer
  samples, then to the plan's order. If no policy meets it, the report says so, and the exit code is
  still 0.

The best policy can still be blind to a rare bug, since a fleet that never had that bug can be on
time without it. So a line follows for each bug that falls short, in the order of their tables:

```text
Best: right, with 4 slots.
Short of the goal: under, at app/codec, on time in 0/6 fleets.
```

A bug falls short if, in its own table, the best policy at its recommended budget is on time in less
than the goal's share of the fleets counted, without rounding. One that occurred in no fleet gets no
line.

With `--json`, `never`, `none`, an absent time or deadline, and no best are all `null`. It has each
bug's figures, but doesn't list those that fall short.

## When a catch crashes the device
If a caught bug kills your program, give the policy `"on_catch": "crash"`. A device then stops at its
first catch of any bug, and doesn't restart. A miss never stops it. A plan may mix both kinds of
policy.
- **Nothing happens after the access,** even in the same microsecond.
- **The misused block** counts as sampled and guarded.
- **A hog** that's live at the crash holds its slot until then. It's still a hog, but isn't counted
  "at the end".
- **hogged**, **mean slots** and **device-h/catch** go by every device's whole planned duration, so
  that rows can be compared.
- **The occurrences that a crash cuts off are missed,** as "run ended", with no reason of their own.
  So every policy still has the same ones. A bug that's caught early can hide a later one, which
  then counts as not found, with `--fleets` too.
- **An early bug can make a weaker policy look best,** since its devices live to meet the later
  bugs, and device-h/catch is the same for all policies that crash every device. To judge a later
  bug, run the plan without the earlier one.

## Speed
The time goes by the number of samples and call sites, since allocations that aren't sampled are
never visited. So a policy that samples nearly everything is slow. The phones example has about 17
billion allocations under each of six policies, and takes well under a second on four cores.

`--fleets` runs its fleets in turn. So N of them take about N times as long as one, and need little
more memory, apart from a time for each fleet in each row of the report.

Devices are run in **squads** of eight, one in each lane of the processor's vectors. Policies that
sample alike share that work, unless they have a boost and differ in budget, quarantine or reserve.
These times were measured on four cores:

| Plan | With AVX-512 | With AVX2 | Memory |
|-|-|-|-|
| `examples/many_sites.py`: 20,000 devices, 880 call sites each, 12 policies | 2.4 s | 5.7 s | 9.5 MB |
| `examples/phones.json --devices 20000 --slots 4 --slots 16 --slots 64` | 1.5 s | 4.7 s | 6 MB |

In these cases a policy is run **one device at a time** instead, which gives the same report and can
be ten times slower:
- It has more than 256 slots.
- A run lasts 2^48 microseconds (nearly nine years) or more, or a site makes 2^48 allocations.
- The workload has too many call sites for the length of its run. That's about 60,000 for an hour,
  or 1,000 for three months.
- Over 100,000 samples fall in one microsecond, or fewer if the devices' bursts don't line up.
- It has a boost, and many seldom-sampled sites each have a `during` of their own.
- It has a boost, and much of the workload comes in bursts that last only a few microseconds.
- It has `crash`, and the workload has only one squad, or half or more of its first few devices
  crash.

Otherwise under `crash`, each squad that has a catch is run again one device at a time. So the
phones example takes about twice as long if all its policies crash. It's slowest when most squads
have a catch, but most devices run on for long. What a device would have done after its crash costs
little.

## Memory
Memory doesn't grow with the number of allocations, or with devices beyond the first few hundred. It
grows with:
- **Call sites, times cores.** Each core holds all of a workload's call sites, at about 100 bytes
  each for one device, or 700 for a squad.
- **Sites that have hogs or bugs, times the report's rows,** which are its policies times its
  budgets.
- **Slots in use,** and uses after free that are still to come. An unused budget costs next to
  nothing.

So a plan within the limits can still need gigabytes. These were measured on four cores:

| Plan | Memory |
|-|-|
| 1,000,000 call sites, 100 devices for an hour, which are run one at a time | 0.4 GB |
| the same for 10 seconds, which are run in squads | 2.7 GB |
| 10,000 sites that all have hogs, 1,000 devices, 12 policies with 8 budgets each | 3.2 GB |
