{
  "workloads": [
    {
      "name": "chat", "devices": 4000, "duration": "1h",
      "sites": [
        {"name": "startup", "copies": 6, "allocations": "500..1500", "during": "0s..5s",
         "size": "16..512", "lifetime": "2h"},
        {"name": "render", "copies": 8, "allocations": "200000..600000",
         "size": "16..256", "lifetime": "10us..5ms"},
        {"name": "history", "allocations": "20000..120000",
         "size": "64..1024", "lifetime": "10m..2h"},
        {"name": "menus", "copies": 150, "allocations": "0..40",
         "size": "16..256", "lifetime": "1ms..20s"},
        {"name": "layout", "allocations": "300000..900000",
         "size": "32..128", "lifetime": "100us..16ms",
         "bugs": [{"name": "index of -1", "one_in": 2000, "access": {"underflow": "1..8"}}]},
        {"name": "emoji", "allocations": "0..20",
         "size": "8..40", "lifetime": "1s..10s",
         "bugs": [{"name": "missing terminator", "one_in": 10, "access": {"overflow": "1..4"}}]}
      ]
    },
    {
      "name": "camera", "devices": 1000, "duration": "20m",
      "sites": [
        {"name": "filters", "copies": 20, "allocations": "20000..80000",
         "size": "16..512", "lifetime": "10us..30ms"},
        {"name": "tiles", "allocations": "200000..400000",
         "size": "1024..6144", "alignment": 64, "lifetime": "5ms..50ms",
         "bugs": [{"name": "late callback", "one_in": 500, "access": {"use_after_free": "10ms..30s"}}]}
      ]
    }
  ],
  "policies": [
    {"name": "sparse", "slots": 16, "quarantine": "5s", "sampling": {"one_in": 25000}},
    {"name": "baseline", "slots": 16, "quarantine": "5s", "sampling": {"one_in": 5000}},
    {"name": "eager", "slots": 16, "quarantine": "5s", "sampling": {"one_in": 1000}},
    {"name": "right-only", "slots": 16, "quarantine": "5s", "sampling": {"one_in": 5000},
     "edge": "right"},
    {"name": "by-bytes", "slots": 16, "quarantine": "5s", "sampling": {"per_bytes": 2000000}},
    {"name": "unseen-first", "slots": 16, "quarantine": "5s", "sampling": {"one_in": 5000},
     "unseen_boost": 1000, "unseen_reserve": 2}
  ]
}
