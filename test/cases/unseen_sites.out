9 devices, seed 1

policy     slots used  bugs found  all found by  caught  missed  sampled  no slot  hogged
plain             4/4         0/1             -       0       9       63    42.9%  100.0%
keeps one         4/4         1/1        10m00s       9       0       63    42.9%   75.0%
keeps all         2/4         1/1        10m00s       9       0       63    71.4%   25.0%
boosted           2/4         1/1        10m00s       9       0       18     0.0%   25.0%

Bug: over, at app/menu, 9 occurrences
policy     caught  devices  first catch  device-h/catch  missed  no slot
plain           0        0            -               -       9        9
keeps one       9        9       10m00s            1.00       0        0
keeps all       9        9       10m00s            1.00       0        0
boosted         9        9       10m00s            1.00       0        0

Worst hogs: guarded blocks with a lifetime of 1m0s or more
policy     site       blocks  hogged  mean slots  at the end
plain      app/cache      36  100.0%        4.00        4.00
keeps one  app/cache      27   75.0%        3.00        3.00
keeps all  app/cache       9   25.0%        1.00        1.00
boosted    app/cache       9   25.0%        1.00        1.00
