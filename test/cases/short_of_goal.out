12 fleets of 1 device, seeds 9 to 20

policy   on time  median   90th  caught  missed  sampled  no slot  hogged
left@1      0/12   never  never       0      23       60    80.0%    0.0%
left@8      0/12   never  never       6      17       60     0.0%    0.0%
left@4      0/12   never  never       6      17       60    20.0%    0.0%
right@1     5/12   never  never      12      11       60    80.0%    0.0%
right@8     6/12   12.0s  never      19       4       60     0.0%    0.0%
right@4     6/12   12.0s  never      18       5       60    20.0%    0.0%

Bug: off by one, at app/parser, in 12 fleets
policy   on time  median   90th  caught  missed
left@1      0/12   never  never       0      12
left@8      0/12   never  never       0      12
left@4      0/12   never  never       0      12
right@1    12/12    1.0s   1.0s      12       0
right@8    12/12    1.0s   1.0s      12       0
right@4    12/12    1.0s   1.0s      12       0

Bug: stale, at app/cache, in 2 fleets
policy   on time  median   90th  caught  missed
left@1       0/2   never  never       0       2
left@8       2/2   12.0s  12.0s       2       0
left@4       2/2   12.0s  12.0s       2       0
right@1      0/2   never  never       0       2
right@8      2/2   12.0s  12.0s       2       0
right@4      2/2   12.0s  12.0s       2       0

Bug: under, at app/codec, in 4 fleets
policy   on time  median   90th  caught  missed
left@1       0/4   never  never       0       4
left@8       4/4   20.0s  20.0s       4       0
left@4       4/4   20.0s  20.0s       4       0
right@1      0/4   never  never       0       4
right@8      0/4   never  never       0       4
right@4      0/4   never  never       0       4

Bug: unmet, at app/codec, in 0 fleets
policy   on time  median  90th  caught  missed
left@1       0/0       -     -       0       0
left@8       0/0       -     -       0       0
left@4       0/0       -     -       0       0
right@1      0/0       -     -       0       0
right@8      0/0       -     -       0       0
right@4      0/0       -     -       0       0

Bug: late, at app/timer, in 4 fleets
policy   on time  median   90th  caught  missed
left@1       0/4   never  never       0       4
left@8       0/4   never  never       0       4
left@4       0/4   never  never       0       4
right@1      0/4   never  never       0       4
right@8      2/4   29.9s  32.8s       4       0
right@4      2/4   29.9s  32.8s       4       0

Bug: last, at app/exit, in 1 fleet
policy   on time  median   90th  caught  missed
left@1       0/1   never  never       0       1
left@8       0/1   never  never       0       1
left@4       0/1   never  never       0       1
right@1      0/1   never  never       0       1
right@8      0/1   50.0s  50.0s       1       0
right@4      0/1   never  never       0       1

Goal: every bug found by 30s, in 50% of fleets
policy  smallest budget  larger that fail
left               none                 -
right                 4                 -
Best: right, with 4 slots.
Short of the goal: under, at app/codec, on time in 0/4 fleets.
Short of the goal: last, at app/exit, on time in 0/1 fleets.
