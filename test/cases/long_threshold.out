8 devices, seed 1

policy  slots used  bugs found  all found by  caught  missed  sampled  no slot  hogged
small          2/2         0/0             -       0       0       16     0.0%   25.0%
large        2/500         0/0             -       0       0       16     0.0%    0.1%

Worst hogs: guarded blocks with a lifetime of 1000h0m0s or more
policy  site          blocks  hogged  mean slots  at the end
small   tool/forever       8   25.0%        0.50        1.00
large   tool/forever       8    0.1%        0.50        1.00
