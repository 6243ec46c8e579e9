{
  "workloads": [{
    "name": "app", "devices": 9, "duration": "1h",
    "sites": [
      {"name": "cache", "allocations": "6", "during": "0s", "size": "64", "lifetime": "2h"},
      {"name": "menu", "allocations": "1", "during": "10m", "size": "16", "lifetime": "1s",
       "bugs": [{"name": "over", "one_in": 1, "access": {"overflow": "1"}}]}
    ]
  }],
  "policies": [
    {"name": "plain", "slots": 4, "quarantine": "0s", "sampling": {"one_in": 1}, "edge": "right"},
    {"name": "keeps one", "slots": 4, "quarantine": "0s", "sampling": {"one_in": 1},
     "edge": "right", "unseen_reserve": 1},
    {"name": "keeps all", "slots": 4, "quarantine": "0s", "sampling": {"one_in": 1},
     "edge": "right", "unseen_reserve": 9},
    {"name": "boosted", "slots": 4, "quarantine": "0s", "sampling": {"one_in": 1099511627776},
     "edge": "right", "unseen_boost": 1099511627776}
  ]
}
