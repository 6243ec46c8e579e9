{
  "seed": 9,
  "workloads": [{
    "name": "app", "devices": 1, "duration": "1m",
    "sites": [
      {"name": "parser", "allocations": "1", "during": "1s", "size": "16", "lifetime": "1us",
       "bugs": [{"name": "off by one", "one_in": 1, "access": {"overflow": "1"}}]},
      {"name": "cache", "allocations": "1", "during": "10s", "size": "16", "lifetime": "1s",
       "bugs": [{"name": "stale", "one_in": 4, "access": {"use_after_free": "1s"}}]},
      {"name": "codec", "allocations": "1", "during": "20s", "size": "16", "lifetime": "1us",
       "bugs": [{"name": "under", "one_in": 8, "access": {"underflow": "1"}},
                {"name": "unmet", "one_in": 1000000000, "access": {"overflow": "1"}}]},
      {"name": "timer", "allocations": "1", "during": "25s..35s", "size": "16", "lifetime": "1us",
       "bugs": [{"name": "late", "one_in": 5, "access": {"overflow": "1"}}]},
      {"name": "exit", "allocations": "1", "during": "50s", "size": "16", "lifetime": "1us",
       "bugs": [{"name": "last", "one_in": 8, "access": {"overflow": "1"}}]}
    ]
  }],
  "policies": [
    {"name": "left", "slots": 4, "quarantine": "1m", "sampling": {"one_in": 1}, "edge": "left"},
    {"name": "right", "slots": 4, "quarantine": "1m", "sampling": {"one_in": 1}, "edge": "right"}
  ]
}
