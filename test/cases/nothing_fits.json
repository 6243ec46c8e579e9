{
  "workloads": [{
    "name": "app", "devices": 2, "duration": "1h",
    "sites": [
      {"name": "frames", "allocations": "50", "size": "4097", "lifetime": "10ms", "during": "0s",
       "bugs": [{"name": "off by one", "one_in": 1, "access": {"overflow": "1"}}]}
    ]
  }],
  "policies": [
    {"name": "plain", "slots": 8, "quarantine": "1s", "sampling": {"one_in": 1}, "edge": "right"}
  ]
}
