1 fleet of 2 devices, seed 1

policy  on time  median   90th  caught  missed  sampled  no slot  hogged
wide        1/1   1m30s  1m30s       2       0       14     0.0%    0.0%
busy        1/1   1m30s  1m30s       2       0       92     0.0%    0.0%
quiet       1/1   1m30s  1m30s       2       0       14     0.0%    0.0%
twin        1/1   1m30s  1m30s       2       0       14     0.0%    0.0%
left        0/1   never  never       0       2       92     1.2%    0.0%

Bug: off by one, at app/parser, in 1 fleet
policy  on time  median   90th  caught  missed
wide        1/1   1m30s  1m30s       2       0
busy        1/1   1m30s  1m30s       2       0
quiet       1/1   1m30s  1m30s       2       0
twin        1/1   1m30s  1m30s       2       0
left        0/1   never  never       0       2

Goal: every bug found by 1m30s, in 100% of fleets
policy  smallest budget  larger that fail
wide                  3                 -
busy                  2                 -
quiet                 2                 -
twin                  2                 -
left               none                 -
Best: quiet, with 2 slots.
