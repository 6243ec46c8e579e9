9 devices, seed 1

policy  slots used  bugs found  all found by  caught  missed  sampled  no slot  hogged
left           1/2         1/3             -       9      18       18     0.0%    0.0%

Bug: last byte of the guard, at app/tile, 9 occurrences
policy  caught  devices  first catch  device-h/catch  missed
left         9        9         5.0s            1.00       0

Bug: past the guard, at app/tile, 9 occurrences
policy  caught  devices  first catch  device-h/catch  missed  jumped
left         0        0            -               -       9       9

Bug: over, at app/frame, 9 occurrences
policy  caught  devices  first catch  device-h/catch  missed  too large
left         0        0            -               -       9          9

No guarded block had a lifetime of 1m0s or more.
