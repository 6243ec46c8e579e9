{
  "seed": 1,
  "devices": 1,
  "hog_after_us": 60000000,
  "policies": [
    {
      "name": "crashes",
      "slots": 4,
      "most_slots_used": 2,
      "sampled": 2,
      "guarded": 2,
      "no_slot": 0,
      "hogged_share": 0.0625,
      "hogs": [
        {
          "workload": "app",
          "site": "cache",
          "blocks": 1,
          "hogged_share": 0.0625,
          "mean_slots": 0.25,
          "mean_slots_at_end": 0
        },
        {
          "workload": "app",
          "site": "parser",
          "blocks": 1,
          "hogged_share": 0,
          "mean_slots": 0,
          "mean_slots_at_end": 0
        }
      ],
      "bugs": [
        {
          "workload": "app",
          "site": "parser",
          "name": "off by one",
          "planted": 1,
          "caught": 1,
          "at_guard": 1,
          "in_freed_slot": 0,
          "missed": 0,
          "misses": {
            "not_sampled": 0,
            "too_large": 0,
            "no_slot": 0,
            "short_of_guard": 0,
            "past_guard": 0,
            "run_ended": 0,
            "slot_reused": 0
          },
          "devices_that_caught": 1,
          "first_catch_us": 900000000,
          "device_hours_per_catch": 1
        }
      ]
    }
  ]
}
