1 device, seed 1

policy   slots used  bugs found  all found by  caught  missed  sampled  no slot  hogged
plain           4/4         1/1         4m00s       1       0        4     0.0%   27.5%
crashes         3/4         1/1         4m00s       1       0        3     0.0%    7.5%

Bug: late callback, at app/tiles, 1 occurrence
policy   caught  devices  first catch  device-h/catch  missed
plain         1        1        4m00s           0.333       0
crashes       1        1        4m00s           0.333       0

Worst hogs: guarded blocks with a lifetime of 1m0s or more
policy   site         blocks  hogged  mean slots  at the end
plain    app/cache         1   25.0%        1.00        1.00
plain    app/session       1    2.5%        0.10        0.00
crashes  app/cache         1    5.0%        0.20        0.00
crashes  app/session       1    2.5%        0.10        0.00
