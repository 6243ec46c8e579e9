{
  "seed": 1,
  "devices": 2,
  "hog_after_us": 60000000,
  "policies": [
    {
      "name": "plain",
      "slots": 2,
      "most_slots_used": 1,
      "sampled": 8,
      "guarded": 2,
      "no_slot": 0,
      "hogged_share": 0.25,
      "hogs": [
        {
          "workload": "tool",
          "site": "startup",
          "blocks": 2,
          "hogged_share": 0.25,
          "mean_slots": 0.5,
          "mean_slots_at_end": 1
        }
      ],
      "bugs": []
    }
  ]
}
