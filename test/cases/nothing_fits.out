2 devices, seed 1

policy  slots used  bugs found  all found by  caught  missed  sampled  no slot  hogged
plain          0/8         0/1             -       0     100      100        -    0.0%

Bug: off by one, at app/frames, 100 occurrences
policy  caught  devices  first catch  device-h/catch  missed  too large
plain        0        0            -               -     100        100

No guarded block had a lifetime of 1m0s or more.
