{
  "workloads": [{
    "name": "app", "devices": 1, "duration": "10s",
    "sites": [
      {"name": "busy", "allocations": "10", "size": "16", "lifetime": "1ms"},
      {"name": "parser", "allocations": "1", "during": "4s", "size": "16", "lifetime": "1ms",
       "bugs": [{"name": "off by one", "one_in": 1, "access": {"overflow": "1"}}]}
    ]
  }],
  "policies": [
    {"name": "left", "slots": 4, "quarantine": "0s", "sampling": {"one_in": 1}, "edge": "left",
     "on_catch": "crash"},
    {"name": "right", "slots": 4, "quarantine": "0s", "sampling": {"one_in": 1}, "edge": "right",
     "on_catch": "crash"}
  ]
}
