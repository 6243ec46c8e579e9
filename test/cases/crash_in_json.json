{
  "workloads": [{
    "name": "app", "devices": 1, "duration": "1h",
    "sites": [
      {"name": "cache", "allocations": "1", "during": "0s", "size": "16", "lifetime": "2h"},
      {"name": "parser", "allocations": "1", "during": "15m", "size": "16", "lifetime": "2h",
       "bugs": [{"name": "off by one", "one_in": 1, "access": {"overflow": "1"}}]},
      {"name": "later", "allocations": "1", "during": "30m", "size": "16", "lifetime": "2h"}
    ]
  }],
  "policies": [
    {"name": "crashes", "slots": 4, "quarantine": "0s", "sampling": {"one_in": 1}, "edge": "right",
     "on_catch": "crash"}
  ]
}
