{
  "workloads": [{
    "name": "app", "devices": 2, "duration": "1h",
    "sites": [
      {"name": "frames", "allocations": "5", "size": "8192", "lifetime": "1s", "during": "0s"},
      {"name": "menus", "allocations": "40", "size": "64", "lifetime": "1s", "during": "10m..20m"},
      {"name": "parser", "allocations": "1", "size": "64", "lifetime": "1s", "during": "90s",
       "bugs": [{"name": "off by one", "one_in": 1, "access": {"overflow": "1"}}]}
    ]
  }],
  "policies": [
    {"name": "wide", "slots": 3, "quarantine": "1s", "sampling": {"one_in": 1000000000000}, "edge": "right", "unseen_boost": 1000000000000},
    {"name": "busy", "slots": 2, "quarantine": "1s", "sampling": {"one_in": 1}, "edge": "right"},
    {"name": "quiet", "slots": 2, "quarantine": "1s", "sampling": {"one_in": 1000000000000}, "edge": "right", "unseen_boost": 1000000000000},
    {"name": "twin", "slots": 2, "quarantine": "1s", "sampling": {"one_in": 1000000000000}, "edge": "right", "unseen_boost": 1000000000000},
    {"name": "left", "slots": 1, "quarantine": "1s", "sampling": {"one_in": 1}, "edge": "left"}
  ]
}
