{
  "workloads": [{
    "name": "app", "devices": 1, "duration": "20m",
    "sites": [
      {"name": "cache", "allocations": "1", "during": "0s", "size": "16", "lifetime": "2h"},
      {"name": "session", "allocations": "1", "during": "1m", "size": "16", "lifetime": "2m"},
      {"name": "timer", "allocations": "1", "during": "4m", "size": "16", "lifetime": "1ms"},
      {"name": "tiles", "allocations": "1", "during": "3m", "size": "16", "lifetime": "20s",
       "bugs": [{"name": "late callback", "one_in": 1, "access": {"use_after_free": "40s"}}]}
    ]
  }],
  "policies": [
    {"name": "plain", "slots": 4, "quarantine": "0s", "sampling": {"one_in": 1}, "edge": "right"},
    {"name": "crashes", "slots": 4, "quarantine": "0s", "sampling": {"one_in": 1}, "edge": "right",
     "on_catch": "crash"}
  ]
}
