10 devices, seed 1

policy  slots used  bugs found  all found by  caught  missed  sampled  no slot  hogged
plain          4/4         0/1             -       0      10       50    20.0%  100.0%

Bug: off by one, at tool/parser, 10 occurrences
policy  caught  devices  first catch  device-h/catch  missed  no slot
plain        0        0            -               -      10       10

Worst hogs: guarded blocks with a lifetime of 1m0s or more
policy  site          blocks  hogged  mean slots  at the end
plain   tool/startup      40  100.0%        4.00        4.00
