9 devices, seed 1

policy         slots used  bugs found  all found by  caught  missed  sampled  no slot  hogged
alternate@4           4/4         2/3             -      54     108       54     0.0%    0.0%
alternate@257       6/257         2/3             -      54     108       54     0.0%    0.0%

Bug: by four, at app/parser, 54 occurrences
policy         caught  devices  first catch  device-h/catch  missed  short
alternate@4         0        0            -               -      54     54
alternate@257       0        0            -               -      54     54

Bug: by five, at app/parser, 54 occurrences
policy         caught  devices  first catch  device-h/catch  missed  short
alternate@4        36        9        1m04s           0.250      18     18
alternate@257      36        9        1m04s           0.250      18     18

Bug: under, at app/parser, 54 occurrences
policy         caught  devices  first catch  device-h/catch  missed  short
alternate@4        18        9       23m23s           0.500      36     36
alternate@257      18        9       23m23s           0.500      36     36

No guarded block had a lifetime of 1m0s or more.
