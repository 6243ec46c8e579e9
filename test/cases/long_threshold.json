{
  "hog_after": "1000h",
  "workloads": [{
    "name": "tool", "devices": 8, "duration": "10s",
    "sites": [
      {"name": "forever", "allocations": "1", "size": "64", "lifetime": "1000h", "during": "5s"},
      {"name": "long", "allocations": "1", "size": "64", "lifetime": "999h", "during": "0s"}
    ]
  }],
  "policies": [
    {"name": "small", "slots": 2, "quarantine": "1s", "sampling": {"one_in": 1}, "edge": "right"},
    {"name": "large", "slots": 500, "quarantine": "1s", "sampling": {"one_in": 1}, "edge": "right"}
  ]
}
