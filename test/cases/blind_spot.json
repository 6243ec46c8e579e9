{
  "workloads": [{
    "name": "app", "devices": 1000, "duration": "1h",
    "sites": [
      {"name": "parser", "allocations": "10000", "size": "16", "lifetime": "1us",
       "bugs": [{"name": "over", "one_in": 100, "access": {"overflow": "1"}}]},
      {"name": "codec", "allocations": "1", "size": "16", "lifetime": "1us",
       "bugs": [{"name": "under", "one_in": 20000, "access": {"underflow": "1"}}]}
    ]
  }],
  "policies": [
    {"name": "right", "slots": 4, "quarantine": "0s", "sampling": {"one_in": 1000}, "edge": "right"}
  ]
}
