{
  "workloads": [{
    "name": "app", "devices": 10, "duration": "1h",
    "sites": [
      {"name": "cache", "allocations": "200", "size": "64", "lifetime": "2h"},
      {"name": "parser", "allocations": "300", "size": "64", "lifetime": "1s",
       "bugs": [{"name": "off by one", "one_in": 20, "access": {"overflow": "1"}}]},
      {"name": "timer", "allocations": "40", "size": "64", "lifetime": "1s",
       "bugs": [{"name": "late callback", "one_in": 3, "access": {"use_after_free": "10ms"}}]}
    ]
  }],
  "policies": [
    {"name": "plain", "slots": 4, "quarantine": "1s", "sampling": {"one_in": 20}, "edge": "right"},
    {"name": "eager", "slots": 4, "quarantine": "1s", "sampling": {"one_in": 5}, "edge": "right"}
  ]
}
