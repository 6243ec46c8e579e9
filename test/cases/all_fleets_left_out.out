2 fleets of 2 devices, seeds 1 to 2

policy  on time  median  90th  caught  missed  sampled  no slot  hogged
plain       0/0       -     -       0       0        0        -    0.0%
Left out: 2 fleets in which no bug occurred.

Bug: off by one, at app/import, in 0 fleets
policy  on time  median  90th  caught  missed
plain       0/0       -     -       0       0

Goal: every bug found, in 1% of fleets
policy  smallest budget  larger that fail
plain              none                 -
No policy meets the goal.
