{
  "workloads": [
    {
      "name": "app", "devices": 3, "duration": "1h",
      "sites": [
        {"name": "config", "allocations": "1", "during": "0s", "size": "64", "lifetime": "2h"},
        {
          "name": "parser", "allocations": "1", "during": "90s", "size": "32", "lifetime": "1s",
          "bugs": [
            {"name": "off by one", "one_in": 1, "access": {"overflow": "1"}},
            {"name": "stale token", "one_in": 1, "access": {"use_after_free": "2s"}}
          ]
        }
      ]
    }
  ],
  "policies": [
    {"name": "right", "slots": 2, "quarantine": "5s", "sampling": {"one_in": 1}, "edge": "right"},
    {"name": "left", "slots": 2, "quarantine": "5s", "sampling": {"one_in": 1}, "edge": "left"},
    {"name": "tight", "slots": 1, "quarantine": "5s", "sampling": {"one_in": 1}, "edge": "right"}
  ]
}
