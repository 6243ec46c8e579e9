{
  "seed": 9,
  "fleets": 12,
  "devices": 1,
  "deadline_us": 30000000,
  "goal_percent": 50,
  "policies": [
    {
      "name": "left@8",
      "slots": 8,
      "counted": 12,
      "on_time": 0,
      "median_us": null,
      "p90_us": null,
      "caught": 6,
      "missed": 17,
      "sampled": 60,
      "guarded": 60,
      "no_slot": 0,
      "hogged_share": 0,
      "bugs": [
        {
          "workload": "app",
          "site": "parser",
          "name": "off by one",
          "counted": 12,
          "on_time": 0,
          "median_us": null,
          "p90_us": null,
          "caught": 0,
          "missed": 12
        },
        {
          "workload": "app",
          "site": "cache",
          "name": "stale",
          "counted": 2,
          "on_time": 2,
          "median_us": 12000000,
          "p90_us": 12000000,
          "caught": 2,
          "missed": 0
        },
        {
          "workload": "app",
          "site": "codec",
          "name": "under",
          "counted": 4,
          "on_time": 4,
          "median_us": 20000000,
          "p90_us": 20000000,
          "caught": 4,
          "missed": 0
        },
        {
          "workload": "app",
          "site": "codec",
          "name": "unmet",
          "counted": 0,
          "on_time": 0,
          "median_us": null,
          "p90_us": null,
          "caught": 0,
          "missed": 0
        },
        {
          "workload": "app",
          "site": "timer",
          "name": "late",
          "counted": 4,
          "on_time": 0,
          "median_us": null,
          "p90_us": null,
          "caught": 0,
          "missed": 4
        },
        {
          "workload": "app",
          "site": "exit",
          "name": "last",
          "counted": 1,
          "on_time": 0,
          "median_us": null,
          "p90_us": null,
          "caught": 0,
          "missed": 1
        }
      ]
    },
    {
      "name": "right@8",
      "slots": 8,
      "counted": 12,
      "on_time": 6,
      "median_us": 12000000,
      "p90_us": null,
      "caught": 19,
      "missed": 4,
      "sampled": 60,
      "guarded": 60,
      "no_slot": 0,
      "hogged_share": 0,
      "bugs": [
        {
          "workload": "app",
          "site": "parser",
          "name": "off by one",
          "counted": 12,
          "on_time": 12,
          "median_us": 1000000,
          "p90_us": 1000000,
          "caught": 12,
          "missed": 0
        },
        {
          "workload": "app",
          "site": "cache",
          "name": "stale",
          "counted": 2,
          "on_time": 2,
          "median_us": 12000000,
          "p90_us": 12000000,
          "caught": 2,
          "missed": 0
        },
        {
          "workload": "app",
          "site": "codec",
          "name": "under",
          "counted": 4,
          "on_time": 0,
          "median_us": null,
          "p90_us": null,
          "caught": 0,
          "missed": 4
        },
        {
          "workload": "app",
          "site": "codec",
          "name": "unmet",
          "counted": 0,
          "on_time": 0,
          "median_us": null,
          "p90_us": null,
          "caught": 0,
          "missed": 0
        },
        {
          "workload": "app",
          "site": "timer",
          "name": "late",
          "counted": 4,
          "on_time": 2,
          "median_us": 29986649,
          "p90_us": 32845415,
          "caught": 4,
          "missed": 0
        },
        {
          "workload": "app",
          "site": "exit",
          "name": "last",
          "counted": 1,
          "on_time": 0,
          "median_us": 50000000,
          "p90_us": 50000000,
          "caught": 1,
          "missed": 0
        }
      ]
    }
  ],
  "budgets": [
    {
      "policy": "left",
      "smallest": null,
      "larger_that_fail": []
    },
    {
      "policy": "right",
      "smallest": 8,
      "larger_that_fail": []
    }
  ],
  "best": "right"
}
