{
  "page_bytes": 16384,
  "workloads": [{
    "name": "app", "devices": 9, "duration": "1h",
    "sites": [
      {"name": "tile", "allocations": "1", "during": "5s", "size": "16384", "lifetime": "1s",
       "bugs": [
         {"name": "last byte of the guard", "one_in": 1, "access": {"overflow": "16384"}},
         {"name": "past the guard", "one_in": 1, "access": {"overflow": "16385"}}
       ]},
      {"name": "frame", "allocations": "1", "during": "9s", "size": "16385", "lifetime": "1s",
       "bugs": [{"name": "over", "one_in": 1, "access": {"overflow": "1"}}]}
    ]
  }],
  "policies": [
    {"name": "left", "slots": 2, "quarantine": "0s", "sampling": {"one_in": 1}, "edge": "left"}
  ]
}
