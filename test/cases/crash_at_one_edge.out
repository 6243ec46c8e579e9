1 device, seed 1

policy  slots used  bugs found  all found by  caught  missed  sampled  no slot  hogged
left           4/4         0/1             -       0       1       11     0.0%    0.0%
right          4/4         1/1          4.0s       1       0        5     0.0%    0.0%

Bug: off by one, at app/parser, 1 occurrence
policy  caught  devices  first catch  device-h/catch  missed  short
left         0        0            -               -       1      1
right        1        1         4.0s         0.00278       0      0

No guarded block had a lifetime of 1m0s or more.
