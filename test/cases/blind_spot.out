100 fleets of 1,000 devices, seeds 1 to 100

policy  on time  median   90th  caught     missed  sampled  no slot  hogged
right    94/100   18.3s  1m52s   9,994  9,990,012  999,896     0.0%    0.0%

Bug: over, at app/parser, in 100 fleets
policy  on time  median   90th  caught     missed
right   100/100   16.4s  1m20s   9,994  9,990,006

Bug: under, at app/codec, in 6 fleets
policy  on time  median   90th  caught  missed
right       0/6   never  never       0       6

Goal: every bug found, in 90% of fleets
policy  smallest budget  larger that fail
right                 4                 -
Best: right, with 4 slots.
Short of the goal: under, at app/codec, on time in 0/6 fleets.
