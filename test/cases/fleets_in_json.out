{
  "seed": 1,
  "fleets": 2,
  "devices": 2,
  "deadline_us": 89999999,
  "goal_percent": 90,
  "policies": [
    {
      "name": "plain@2",
      "slots": 2,
      "counted": 2,
      "on_time": 0,
      "median_us": 90000000,
      "p90_us": 90000000,
      "caught": 4,
      "missed": 0,
      "sampled": 8,
      "guarded": 8,
      "no_slot": 0,
      "hogged_share": 0.5,
      "bugs": [
        {
          "workload": "app",
          "site": "parser",
          "name": "off by one",
          "counted": 2,
          "on_time": 0,
          "median_us": 90000000,
          "p90_us": 90000000,
          "caught": 4,
          "missed": 0
        }
      ]
    },
    {
      "name": "plain@1",
      "slots": 1,
      "counted": 2,
      "on_time": 0,
      "median_us": null,
      "p90_us": null,
      "caught": 0,
      "missed": 4,
      "sampled": 8,
      "guarded": 4,
      "no_slot": 4,
      "hogged_share": 1,
      "bugs": [
        {
          "workload": "app",
          "site": "parser",
          "name": "off by one",
          "counted": 2,
          "on_time": 0,
          "median_us": null,
          "p90_us": null,
          "caught": 0,
          "missed": 4
        }
      ]
    }
  ],
  "budgets": [
    {
      "policy": "plain",
      "smallest": null,
      "larger_that_fail": []
    }
  ],
  "best": null
}
