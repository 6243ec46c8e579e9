5,000 devices, seed 1

policy  slots used  bugs found  all found by  caught          missed     sampled  no slot  hogged
p          256/256         1/1          1.0s   5,000  49,999,995,000  13,948,881    90.8%    0.0%

Bug: late, at app/parser, 50,000,000,000 occurrences
policy  caught  devices  first catch  device-h/catch          missed  not sampled    no slot       run ended
p        5,000    5,000         1.0s            1.00  49,999,995,000   12,552,590  1,269,287  49,986,173,123

No guarded block had a lifetime of 1m0s or more.
