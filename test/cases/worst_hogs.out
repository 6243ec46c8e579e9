8 devices, seed 1

policy  slots used  bugs found  all found by  caught  missed  sampled  no slot  hogged
plain          3/4         0/0             -       0       0       12     0.0%   23.1%

Worst hogs: guarded blocks with a lifetime of 1m0s or more
policy  site          blocks  hogged  mean slots  at the end
plain   camera/lens        6   12.5%        1.00        1.00
plain   chat/history       2    6.3%        0.50        0.00
plain   chat/icons         2    3.1%        0.25        0.00
