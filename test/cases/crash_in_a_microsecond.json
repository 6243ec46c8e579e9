{
  "workloads": [{
    "name": "app", "devices": 1, "duration": "10s",
    "sites": [
      {"name": "before", "allocations": "1", "during": "2s", "size": "16", "lifetime": "1ms"},
      {"name": "parser", "allocations": "1", "during": "2s", "size": "16", "lifetime": "1ms",
       "bugs": [{"name": "off by one", "one_in": 1, "access": {"overflow": "1"}}]},
      {"name": "after", "allocations": "1", "during": "2s", "size": "16", "lifetime": "1ms"},
      {"name": "last", "allocations": "1", "during": "2s", "size": "16", "lifetime": "1ms"}
    ]
  }],
  "policies": [
    {"name": "plain", "slots": 3, "quarantine": "0s", "sampling": {"one_in": 1}, "edge": "right"},
    {"name": "crashes", "slots": 3, "quarantine": "0s", "sampling": {"one_in": 1}, "edge": "right",
     "on_catch": "crash"}
  ]
}
