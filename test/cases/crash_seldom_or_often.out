70 devices, seed 1

policy         slots used  bugs found  all found by  caught  missed  sampled  no slot  hogged
seldom                4/4         1/1        18m06s       8   2,792       70     0.0%    0.0%
seldom, roomy       5/257         1/1        18m06s       8   2,792       70     0.0%    0.0%
often                 4/4         1/1          6.1s      68   2,732    8,427    91.7%    0.0%
runs on               4/4         1/1          6.1s     162   2,638   28,000    94.0%    0.0%

Bug: stale, at app/parser, 2,800 occurrences
policy         caught  devices  first catch  device-h/catch  missed  not sampled  no slot  run ended
seldom              8        8       18m06s            8.75   2,792        2,725        0         67
seldom, roomy       8        8       18m06s            8.75   2,792        2,725        0         67
often              68       68         6.1s            1.03   2,732            0      806      1,926
runs on           162       68         6.1s           0.432   2,638            0    2,638          0

No guarded block had a lifetime of 1m0s or more.
