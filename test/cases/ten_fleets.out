10 fleets of 10 devices, seeds 1 to 10

policy    on time  median    90th  caught  missed  sampled  no slot  hogged
plain@1      3/10   never   never      16   2,817    2,664    90.7%   91.9%
plain@4      5/10   8m40s  26m50s      50   2,783    2,664    61.7%   76.8%
plain@16     5/10   8m40s  26m50s     140   2,693    2,664     0.0%   32.0%
eager@1      2/10   never   never      11   2,822   10,738    97.8%   98.0%
eager@4      8/10   2m27s   never      57   2,776   10,738    90.0%   94.2%
eager@16     9/10   2m27s   6m14s     207   2,626   10,738    61.1%   79.6%

Bug: off by one, at app/parser, in 10 fleets
policy    on time  median    90th  caught  missed
plain@1      6/10   5m38s   never       8   1,492
plain@4      7/10   4m58s  26m50s      27   1,473
plain@16     7/10   4m58s  26m50s      77   1,423
eager@1      4/10   never   never       5   1,495
eager@4      8/10   2m27s   never      28   1,472
eager@16     9/10   2m27s   6m14s     112   1,388

Bug: late callback, at app/timer, in 10 fleets
policy    on time  median    90th  caught  missed
plain@1      4/10  11m10s   never       8   1,325
plain@4      7/10   5m44s  11m10s      23   1,310
plain@16     7/10   5m44s  11m10s      63   1,270
eager@1      6/10   1m42s   never       6   1,327
eager@4     10/10   1m28s   2m21s      29   1,304
eager@16    10/10   1m28s   2m21s      95   1,238

Goal: every bug found by 10m0s, in 90% of fleets
policy  smallest budget  larger that fail
plain              none                 -
eager                16                 -
Best: eager, with 16 slots.
