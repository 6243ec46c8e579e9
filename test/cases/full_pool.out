2 devices, seed 1

policy  slots used  bugs found  all found by  caught  missed  sampled  no slot  hogged
plain          8/8         1/1         10.0s      16     184   20,000    92.0%   50.0%

Bug: off by one, at app/cache, 200 occurrences
policy  caught  devices  first catch  device-h/catch  missed  no slot
plain       16        2        10.0s           0.125     184      184

Worst hogs: guarded blocks with a lifetime of 1m0s or more
policy  site       blocks  hogged  mean slots  at the end
plain   app/cache      16   50.0%        4.00        0.00
