3 devices, seed 1

policy  slots used  bugs found  all found by  caught  missed  sampled  no slot  hogged
right          2/2         2/2         1m33s       6       0        6     0.0%   50.0%
left           2/2         1/2             -       3       3        6     0.0%   50.0%
tight          1/1         0/2             -       0       6        6    50.0%  100.0%

Bug: off by one, at app/parser, 3 occurrences
policy  caught  devices  first catch  device-h/catch  missed  no slot  short
right        3        3        1m30s            1.00       0        0      0
left         0        0            -               -       3        0      3
tight        0        0            -               -       3        3      0

Bug: stale token, at app/parser, 3 occurrences
policy  caught  devices  first catch  device-h/catch  missed  no slot
right        3        3        1m33s            1.00       0        0
left         3        3        1m33s            1.00       0        0
tight        0        0            -               -       3        3

Worst hogs: guarded blocks with a lifetime of 1m0s or more
policy  site        blocks  hogged  mean slots  at the end
right   app/config       3   50.0%        1.00        1.00
left    app/config       3   50.0%        1.00        1.00
tight   app/config       3  100.0%        1.00        1.00
