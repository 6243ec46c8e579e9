{
  "workloads": [{
    "name": "chat", "devices": 2, "duration": "1h",
    "sites": [
      {"name": "fonts", "allocations": "1", "during": "0s", "size": "64", "lifetime": "6m"},
      {"name": "history", "allocations": "1", "during": "0s", "size": "64", "lifetime": "30m"},
      {"name": "icons", "allocations": "1", "during": "0s", "size": "64", "lifetime": "15m"}
    ]
  }, {
    "name": "camera", "devices": 6, "duration": "20m",
    "sites": [
      {"name": "lens", "allocations": "1", "during": "0s", "size": "64", "lifetime": "2h"}
    ]
  }],
  "policies": [
    {"name": "plain", "slots": 4, "quarantine": "0s", "sampling": {"one_in": 1}}
  ]
}
