{
  "seed": 7,
  "workloads": [{
    "name": "app", "devices": 20, "duration": "1h",
    "sites": [
      {"name": "small", "allocations": "200", "size": "8..64", "lifetime": "1ms..2s",
       "bugs": [{"name": "under", "one_in": 5, "access": {"underflow": "1..8"}}]},
      {"name": "large", "allocations": "200", "size": "2048..6144", "lifetime": "1ms..2s",
       "bugs": [{"name": "over", "one_in": 5, "access": {"overflow": "1..16"}}]}
    ]
  }],
  "policies": [
    {"name": "bytes", "slots": 16, "quarantine": "5s", "sampling": {"per_bytes": 8192},
     "edge": "random"}
  ]
}
