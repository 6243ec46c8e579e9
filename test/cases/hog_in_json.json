{
  "workloads": [{
    "name": "tool", "devices": 2, "duration": "40s",
    "sites": [
      {"name": "startup", "allocations": "1", "size": "64", "lifetime": "2h", "during": "20s"},
      {"name": "frames", "allocations": "3", "size": "8192", "lifetime": "2h", "during": "0s"}
    ]
  }],
  "policies": [
    {"name": "plain", "slots": 2, "quarantine": "1s", "sampling": {"one_in": 1}, "edge": "right"}
  ]
}
