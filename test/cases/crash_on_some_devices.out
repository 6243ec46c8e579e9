11 devices, seed 1

policy   slots used  bugs found  all found by  caught  missed  sampled  no slot  hogged
plain           4/4         1/1          4.0s       3       0      119     0.0%    0.0%
crashes         4/4         1/1          4.0s       3       0      101     0.0%    0.0%

Bug: off by one, at app/parser, 3 occurrences
policy   caught  devices  first catch  device-h/catch  missed
plain         3        3         4.0s         0.00833       0
crashes       3        3         4.0s         0.00833       0

No guarded block had a lifetime of 1m0s or more.
