{
  "workloads": [{
    "name": "app", "devices": 9, "duration": "100s",
    "sites": [
      {"name": "exact", "allocations": "1", "size": "64", "lifetime": "1m", "during": "0s"},
      {"name": "almost", "allocations": "1", "size": "64", "lifetime": "59999999us", "during": "0s"},
      {"name": "late", "allocations": "1", "size": "64", "lifetime": "1m", "during": "80s"},
      {"name": "late almost", "allocations": "1", "size": "64", "lifetime": "59999999us", "during": "80s"}
    ]
  }],
  "policies": [
    {"name": "small", "slots": 4, "quarantine": "1s", "sampling": {"one_in": 1}, "edge": "right"},
    {"name": "large", "slots": 300, "quarantine": "1s", "sampling": {"one_in": 1}, "edge": "right"}
  ]
}
