{
  "workloads": [{
    "name": "app", "devices": 3, "duration": "1h",
    "sites": [
      {"name": "parser", "allocations": "1", "size": "64", "lifetime": "1s", "during": "90s",
       "bugs": [{"name": "off by one", "one_in": 1, "access": {"overflow": "1"}}]},
      {"name": "import", "allocations": "0", "size": "64", "lifetime": "1s", "during": "0s",
       "bugs": [{"name": "stale row", "one_in": 1, "access": {"use_after_free": "1ms"}}]}
    ]
  }],
  "policies": [
    {"name": "right", "slots": 2, "quarantine": "1s", "sampling": {"one_in": 1}, "edge": "right"},
    {"name": "left", "slots": 2, "quarantine": "1s", "sampling": {"one_in": 1}, "edge": "left"}
  ]
}
