{
  "workloads": [{
    "name": "app", "devices": 2, "duration": "1h",
    "sites": [
      {"name": "warm-up", "allocations": "4", "size": "64", "lifetime": "1s", "during": "0s"},
      {"name": "parser", "allocations": "1", "size": "64", "lifetime": "1s", "during": "90s",
       "bugs": [{"name": "next row", "one_in": 1, "access": {"overflow": "4097"}}]}
    ]
  }],
  "policies": [
    {"name": "plain", "slots": 4, "quarantine": "1s", "sampling": {"one_in": 1}, "edge": "right"}
  ]
}
