{
  "workloads": [{
    "name": "app", "devices": 9, "duration": "10s",
    "sites": [
      {"name": "busy", "allocations": "10", "size": "16", "lifetime": "1ms"},
      {"name": "parser", "allocations": "1", "during": "4s", "size": "16", "lifetime": "1ms",
       "bugs": [{"name": "off by one", "one_in": 2, "access": {"overflow": "1"}}]}
    ]
  }, {
    "name": "quiet", "devices": 2, "duration": "10s",
    "sites": [
      {"name": "busy", "allocations": "10", "size": "16", "lifetime": "1ms"}
    ]
  }],
  "policies": [
    {"name": "plain", "slots": 4, "quarantine": "0s", "sampling": {"one_in": 1}, "edge": "right"},
    {"name": "crashes", "slots": 4, "quarantine": "0s", "sampling": {"one_in": 1}, "edge": "right",
     "on_catch": "crash"}
  ]
}
