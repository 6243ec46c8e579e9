1 device, seed 1

policy   slots used  bugs found  all found by  caught  missed  sampled  no slot  hogged
plain           4/4         1/1          4.0s       1       0       11     0.0%    0.0%
goes-on         4/4         1/1          4.0s       1       0       11     0.0%    0.0%
crashes         4/4         1/1          4.0s       1       0        5     0.0%    0.0%

Bug: off by one, at app/parser, 1 occurrence
policy   caught  devices  first catch  device-h/catch  missed
plain         1        1         4.0s         0.00278       0
goes-on       1        1         4.0s         0.00278       0
crashes       1        1         4.0s         0.00278       0

No guarded block had a lifetime of 1m0s or more.
