{
  "workloads": [{
    "name": "app", "devices": 2, "duration": "1h",
    "sites": [
      {"name": "startup", "allocations": "1", "size": "64", "lifetime": "2h", "during": "0s"},
      {"name": "parser", "allocations": "1", "size": "64", "lifetime": "1s", "during": "90s",
       "bugs": [{"name": "off by one", "one_in": 1, "access": {"overflow": "1"}}]}
    ]
  }],
  "policies": [
    {"name": "plain", "slots": 4, "quarantine": "1s", "sampling": {"one_in": 1}, "edge": "right"}
  ]
}
