10 fleets of 1 device, seeds 1 to 10

policy  on time  median   90th  caught  missed  sampled  no slot  hogged
a@2        0/10   never  never       4      10       30     0.0%   50.0%
a@1        0/10   never  never       0      14       30    66.7%  100.0%
a@2@2      6/10   10.0s  never      10       4       30     0.0%   50.0%
a@2@1      0/10   never  never       0      14       30    66.7%  100.0%

Bug: over, at app/parser, in 10 fleets
policy  on time  median   90th  caught  missed
a@2        0/10   never  never       0      10
a@1        0/10   never  never       0      10
a@2@2     10/10   10.0s  10.0s      10       0
a@2@1      0/10   never  never       0      10

Bug: under, at app/codec, in 4 fleets
policy  on time  median   90th  caught  missed
a@2         4/4   20.0s  20.0s       4       0
a@1         0/4   never  never       0       4
a@2@2       0/4   never  never       0       4
a@2@1       0/4   never  never       0       4

Goal: every bug found, in 50% of fleets
policy  smallest budget  larger that fail
a                  none                 -
a@2                   2                 -
Best: a@2, with 2 slots.
Short of the goal: under, at app/codec, on time in 0/4 fleets.
