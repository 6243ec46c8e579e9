2 fleets of 1,000 devices, seeds 1 to 2

policy  on time  median  90th  caught          missed    sampled  no slot  hogged
p@64        2/2    1.0s  1.0s   2,000  19,999,998,000  8,913,946    98.6%    0.0%

Bug: late, at app/parser, in 2 fleets
policy  on time  median  90th  caught          missed
p@64        2/2    1.0s  1.0s   2,000  19,999,998,000

Goal: every bug found, in 90% of fleets
policy  smallest budget  larger that fail
p                    64                 -
Best: p, with 64 slots.
