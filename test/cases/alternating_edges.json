{
  "workloads": [{
    "name": "app", "devices": 9, "duration": "1h",
    "sites": [
      {"name": "parser", "allocations": "3", "size": "20", "lifetime": "1s", "copies": 2,
       "alignment": 8,
       "bugs": [
         {"name": "by four", "one_in": 1, "access": {"overflow": "4"}},
         {"name": "by five", "one_in": 1, "access": {"overflow": "5"}},
         {"name": "under", "one_in": 1, "access": {"underflow": "1"}}
       ]}
    ]
  }],
  "policies": [
    {"name": "alternate", "slots": 4, "quarantine": "0s", "sampling": {"one_in": 1},
     "edge": "alternate"}
  ]
}
