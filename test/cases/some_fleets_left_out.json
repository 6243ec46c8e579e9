{
  "workloads": [{
    "name": "app", "devices": 2, "duration": "1h",
    "sites": [
      {"name": "parser", "allocations": "1", "size": "64", "lifetime": "1s",
       "bugs": [{"name": "off by one", "one_in": 2, "access": {"overflow": "1"}}]},
      {"name": "timer", "allocations": "1", "size": "64", "lifetime": "1s",
       "bugs": [{"name": "late callback", "one_in": 3, "access": {"use_after_free": "10ms"}}]},
      {"name": "import", "allocations": "0", "size": "64", "lifetime": "1s",
       "bugs": [{"name": "bad header", "one_in": 1, "access": {"overflow": "1"}}]}
    ]
  }],
  "policies": [
    {"name": "all", "slots": 2, "quarantine": "1s", "sampling": {"one_in": 1}, "edge": "right"},
    {"name": "half", "slots": 1, "quarantine": "1s", "sampling": {"one_in": 2}, "edge": "right"}
  ]
}
