9 devices, seed 1

policy    slots used  bugs found  all found by  caught  missed  sampled  no slot  hogged
just out         1/1         1/2             -       9       9       18     0.0%    0.0%
still in         1/1         2/2         13.0s      18       0       18    50.0%    0.0%

Bug: soon, at app/token, 9 occurrences
policy    caught  devices  first catch  device-h/catch  missed  reused
just out       0        0            -               -       9       9
still in       9        9         6.0s            1.00       0       0

Bug: much later, at app/token, 9 occurrences
policy    caught  devices  first catch  device-h/catch  missed
just out       9        9        13.0s            1.00       0
still in       9        9        13.0s            1.00       0

No guarded block had a lifetime of 1m0s or more.
