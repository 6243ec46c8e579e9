{
  "workloads": [{
    "name": "app", "devices": 2, "duration": "10s",
    "sites": [
      {"name": "cache", "allocations": "1", "during": "0s", "size": "16", "lifetime": "2h"},
      {"name": "parser", "allocations": "1", "during": "4s", "size": "16", "lifetime": "1ms",
       "bugs": [{"name": "off by one", "one_in": 1, "access": {"overflow": "1"}}]},
      {"name": "later", "allocations": "1", "during": "6s", "size": "16", "lifetime": "1ms"}
    ]
  }],
  "policies": [
    {"name": "crashes", "slots": 4, "quarantine": "0s", "sampling": {"one_in": 1}, "edge": "right",
     "on_catch": "crash"}
  ]
}
