20 devices, seed 7

policy     slots used  bugs found  all found by  caught  missed  sampled  no slot  hogged
bytes@256      51/256         2/2        36m50s      33   1,567    2,009     0.0%    0.0%
bytes@257      51/257         2/2        36m50s      33   1,567    2,009     0.0%    0.0%

Bug: under, at app/small, 800 occurrences
policy     caught  devices  first catch  device-h/catch  missed  not sampled  short
bytes@256       2        2       36m50s            10.0     798          795      3
bytes@257       2        2       36m50s            10.0     798          795      3

Bug: over, at app/large, 800 occurrences
policy     caught  devices  first catch  device-h/catch  missed  not sampled  too large  short
bytes@256      31       16        45.9s           0.645     769          407        238    124
bytes@257      31       16        45.9s           0.645     769          407        238    124

No guarded block had a lifetime of 1m0s or more.
