{
  "workloads": [{
    "name": "app", "devices": 5000, "duration": "1h",
    "sites": [
      {"name": "parser", "allocations": "100000000", "size": "16", "lifetime": "1ms",
       "bugs": [{"name": "late", "one_in": 10, "access": {"use_after_free": "1s"}}]}
    ]
  }],
  "policies": [
    {"name": "p", "slots": 256, "quarantine": "10m", "sampling": {"one_in": 10}, "on_catch": "crash"}
  ]
}
