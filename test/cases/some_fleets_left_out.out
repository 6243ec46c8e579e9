12 fleets of 1 device, seeds -3 to 8

policy  on time  median    90th  caught  missed  sampled  no slot  hogged
all         9/9  34m16s  54m30s      11       0       24     0.0%    0.0%
half        4/9   never   never       5       6       12     0.0%    0.0%
Left out: 3 fleets in which no bug occurred.

Bug: off by one, at app/parser, in 8 fleets
policy  on time  median    90th  caught  missed
all         8/8  11m51s  48m49s       8       0
half        5/8  34m16s   never       5       3

Bug: late callback, at app/timer, in 3 fleets
policy  on time  median    90th  caught  missed
all         3/3  50m14s  54m30s       3       0
half        0/3   never   never       0       3

Bug: bad header, at app/import, in 0 fleets
policy  on time  median  90th  caught  missed
all         0/0       -     -       0       0
half        0/0       -     -       0       0

Goal: every bug found, in 50% of fleets
policy  smallest budget  larger that fail
all                   2                 -
half               none                 -
Best: all, with 2 slots.
