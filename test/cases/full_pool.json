{
  "workloads": [{
    "name": "app", "devices": 2, "duration": "1h",
    "sites": [
      {"name": "frames", "allocations": "9900", "size": "8192", "lifetime": "10ms", "during": "0s"},
      {"name": "cache", "allocations": "100", "size": "64", "lifetime": "30m", "during": "10s",
       "bugs": [{"name": "off by one", "one_in": 1, "access": {"overflow": "1"}}]}
    ]
  }],
  "policies": [
    {"name": "plain", "slots": 8, "quarantine": "1s", "sampling": {"one_in": 1}, "edge": "right"}
  ]
}
