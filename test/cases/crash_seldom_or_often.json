{
  "workloads": [{
    "name": "app", "devices": 70, "duration": "1h",
    "sites": [
      {"name": "parser", "allocations": "400", "size": "16", "lifetime": "1ms..5s",
       "bugs": [{"name": "stale", "one_in": 10, "access": {"use_after_free": "1s..20s"}}]}
    ]
  }],
  "policies": [
    {"name": "seldom", "slots": 4, "quarantine": "10m", "sampling": {"one_in": 400},
     "on_catch": "crash"},
    {"name": "seldom, roomy", "slots": 257, "quarantine": "10m", "sampling": {"one_in": 400},
     "on_catch": "crash"},
    {"name": "often", "slots": 4, "quarantine": "10m", "sampling": {"one_in": 1},
     "on_catch": "crash"},
    {"name": "runs on", "slots": 4, "quarantine": "10m", "sampling": {"one_in": 1}}
  ]
}
