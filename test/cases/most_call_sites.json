{
  "workloads": [{
    "name": "app", "devices": 1, "duration": "1h",
    "sites": [
      {"name": "parser", "allocations": "1", "during": "0s", "size": "16", "lifetime": "1s",
       "bugs": [{"name": "off by one", "one_in": 1, "access": {"overflow": "1"}}]},
      {"name": "rest", "copies": 999999, "allocations": "0", "during": "0s", "size": "16",
       "lifetime": "1s"}
    ]
  }, {
    "name": "tool", "devices": 1, "duration": "10s",
    "sites": [{"name": "main", "allocations": "1", "size": "16", "lifetime": "1s"}]
  }],
  "policies": [
    {"name": "all", "slots": 4, "quarantine": "0s", "sampling": {"one_in": 1}, "edge": "right"}
  ]
}
