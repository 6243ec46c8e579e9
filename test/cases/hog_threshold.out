9 devices, seed 1

policy  slots used  bugs found  all found by  caught  missed  sampled  no slot  hogged
small          4/4         0/0             -       0       0       36     0.0%   20.0%
large        4/300         0/0             -       0       0       36     0.0%    0.3%

Worst hogs: guarded blocks with a lifetime of 1m0s or more
policy  site       blocks  hogged  mean slots  at the end
small   app/exact       9   15.0%        0.60        0.00
small   app/late        9    5.0%        0.20        1.00
large   app/exact       9    0.2%        0.60        0.00
large   app/late        9    0.1%        0.20        1.00
