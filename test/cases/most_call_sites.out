2 devices, seed 1

policy  slots used  bugs found  all found by  caught  missed  sampled  no slot  hogged
all            1/4         1/1           0us       1       0        2     0.0%    0.0%

Bug: off by one, at app/parser, 1 occurrence
policy  caught  devices  first catch  device-h/catch  missed
all          1        1          0us            1.00       0

No guarded block had a lifetime of 1m0s or more.
