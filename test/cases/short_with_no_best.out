12 fleets of 1 device, seeds 9 to 20

policy   on time  median   90th  caught  missed  sampled  no slot  hogged
left@8      0/12   never  never       6      17       60     0.0%    0.0%
right@8     6/12   12.0s  never      19       4       60     0.0%    0.0%

Bug: off by one, at app/parser, in 12 fleets
policy   on time  median   90th  caught  missed
left@8      0/12   never  never       0      12
right@8    12/12    1.0s   1.0s      12       0

Bug: stale, at app/cache, in 2 fleets
policy   on time  median   90th  caught  missed
left@8       2/2   12.0s  12.0s       2       0
right@8      2/2   12.0s  12.0s       2       0

Bug: under, at app/codec, in 4 fleets
policy   on time  median   90th  caught  missed
left@8       4/4   20.0s  20.0s       4       0
right@8      0/4   never  never       0       4

Bug: unmet, at app/codec, in 0 fleets
policy   on time  median  90th  caught  missed
left@8       0/0       -     -       0       0
right@8      0/0       -     -       0       0

Bug: late, at app/timer, in 4 fleets
policy   on time  median   90th  caught  missed
left@8       0/4   never  never       0       4
right@8      2/4   29.9s  32.8s       4       0

Bug: last, at app/exit, in 1 fleet
policy   on time  median   90th  caught  missed
left@8       0/1   never  never       0       1
right@8      0/1   50.0s  50.0s       1       0

Goal: every bug found by 30s, in 51% of fleets
policy  smallest budget  larger that fail
left               none                 -
right              none                 -
No policy meets the goal.
