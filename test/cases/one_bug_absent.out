3 devices, seed 1

policy  slots used  bugs found  all found by  caught  missed  sampled  no slot  hogged
right          1/2         1/1         1m30s       3       0        3     0.0%    0.0%
left           1/2         0/1             -       0       3        3     0.0%    0.0%
Left out: 1 bug that never occurred.

Bug: off by one, at app/parser, 3 occurrences
policy  caught  devices  first catch  device-h/catch  missed  short
right        3        3        1m30s            1.00       0      0
left         0        0            -               -       3      3

Bug: stale row, at app/import, 0 occurrences
policy  caught  devices  first catch  device-h/catch  missed
right        0        0            -               -       0
left         0        0            -               -       0

No guarded block had a lifetime of 1m0s or more.
