3 fleets of 2 devices, seeds 1 to 3

policy    on time  median   90th  caught  missed  sampled  no slot  hogged
plain@64      0/3   never  never       0       6       30     0.0%    0.0%
plain@4       3/3   1m30s  1m30s       6       0       30     0.0%    0.0%
plain@1       0/3   never  never       0       6       30    60.0%    0.0%
plain@8       0/3   never  never       0       6       30     0.0%    0.0%
plain@2       3/3   1m30s  1m30s       6       0       30    40.0%    0.0%

Bug: next row, at app/parser, in 3 fleets
policy    on time  median   90th  caught  missed
plain@64      0/3   never  never       0       6
plain@4       3/3   1m30s  1m30s       6       0
plain@1       0/3   never  never       0       6
plain@8       0/3   never  never       0       6
plain@2       3/3   1m30s  1m30s       6       0

Goal: every bug found, in 90% of fleets
policy  smallest budget  larger that fail
plain                 2              8 64
Best: plain, with 2 slots.
