1 device, seed 1

policy  slots used  bugs found  all found by  caught  missed  sampled  no slot  hogged
plain          0/2         0/0             -       0       0        0        -    0.0%
Left out: 2 bugs that never occurred.

Bug: off by one, at app/import, 0 occurrences
policy  caught  devices  first catch  device-h/catch  missed
plain        0        0            -               -       0

Bug: stale row, at app/import, 0 occurrences
policy  caught  devices  first catch  device-h/catch  missed
plain        0        0            -               -       0

No guarded block had a lifetime of 1m0s or more.
