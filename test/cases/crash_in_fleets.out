3 fleets of 2 devices, seeds 1 to 3

policy     on time  median   90th  caught  missed  sampled  no slot  hogged
crashes@1      0/3   never  never       0       6       18    66.7%  100.0%
crashes@2      3/3    4.0s   4.0s       6       0       12     0.0%   20.0%

Bug: off by one, at app/parser, in 3 fleets
policy     on time  median   90th  caught  missed
crashes@1      0/3   never  never       0       6
crashes@2      3/3    4.0s   4.0s       6       0

Goal: every bug found by 5s, in 90% of fleets
policy   smallest budget  larger that fail
crashes                2                 -
Best: crashes, with 2 slots.
