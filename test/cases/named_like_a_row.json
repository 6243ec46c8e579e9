{
  "workloads": [{
    "name": "app", "devices": 1, "duration": "1h",
    "sites": [
      {"name": "cache", "allocations": "1", "during": "0s", "size": "64", "lifetime": "2h"},
      {"name": "parser", "allocations": "1", "during": "10s", "size": "16", "lifetime": "1s",
       "bugs": [{"name": "over", "one_in": 1, "access": {"overflow": "1"}}]},
      {"name": "codec", "allocations": "1", "during": "20s", "size": "16", "lifetime": "1s",
       "bugs": [{"name": "under", "one_in": 5, "access": {"underflow": "1"}}]}
    ]
  }],
  "policies": [
    {"name": "a", "slots": 1, "quarantine": "0s", "sampling": {"one_in": 1}, "edge": "left"},
    {"name": "a@2", "slots": 1, "quarantine": "0s", "sampling": {"one_in": 1}, "edge": "right"}
  ]
}
