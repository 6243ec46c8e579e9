{
  "workloads": [{
    "name": "app", "devices": 9, "duration": "1h",
    "sites": [
      {"name": "token", "allocations": "1", "during": "0s", "size": "16", "lifetime": "1s",
       "bugs": [
         {"name": "soon", "one_in": 1, "access": {"use_after_free": "5s"}},
         {"name": "much later", "one_in": 1, "access": {"use_after_free": "12s"}}
       ]},
      {"name": "next", "allocations": "1", "during": "3s", "size": "16", "lifetime": "10s"}
    ]
  }],
  "policies": [
    {"name": "just out", "slots": 1, "quarantine": "2s", "sampling": {"one_in": 1}},
    {"name": "still in", "slots": 1, "quarantine": "2000001us", "sampling": {"one_in": 1}}
  ]
}
