#!/usr/bin/env python3
"""Prints the plan that the program is tuned on: three workloads of 300 call sites, 12 policies."""
import json
import random

rng = random.Random(1)
WORKLOADS = [("chat", 10000, "1h"), ("camera", 6000, "20m"), ("maps", 4000, "2h")]
RANKS = range(1, 301)
SIZES = ["8..64", "16..256", "32..128", "64..1024", "256..4096", "1024..6000"]
LIFETIMES = ["10us..1ms", "10us..50ms", "1ms..500ms", "10ms..5s"]
ACCESSES = [{"overflow": "1..16"}, {"underflow": "1..8"}, {"use_after_free": "1ms..20s"}]
BUGGY = [2, 5, 12, 27, 60, 130, 210, 290]


def site(n):
    mean = 2_500_000 / n**2
    site = {
        "name": f"site {n}",
        "allocations": f"{round(0.7 * mean)}..{round(1.3 * mean)}",
        "size": rng.choice(SIZES),
        "lifetime": "10m..3h" if n % 20 == 0 else rng.choice(LIFETIMES),
    }
    if n > 280:
        site["copies"] = 30
    if n % 15 == 0:
        site["during"] = "0s..5s"
    if n in BUGGY:
        access = ACCESSES[BUGGY.index(n) % 3]
        one_in = max(10, round(mean / 200))
        site["bugs"] = [{"name": f"bug {n}", "one_in": one_in, "access": access}]
    return site


workloads = [
    {"name": name, "devices": devices, "duration": duration, "sites": list(map(site, RANKS))}
    for name, devices, duration in WORKLOADS
]
policies = [
    {"name": f"{rate} {kind}", "slots": 16, "quarantine": "5s", "sampling": sampling, **settings}
    for rate, sampling in [
        ("sparse", {"one_in": 25000}),
        ("baseline", {"one_in": 5000}),
        ("eager", {"one_in": 1000}),
        ("by-bytes", {"per_bytes": 2000000}),
    ]
    for kind, settings in [
        ("plain", {}),
        ("alternate", {"edge": "alternate"}),
        ("unseen", {"unseen_boost": 1000, "unseen_reserve": 2}),
    ]
]
print(json.dumps({"workloads": workloads, "policies": policies}, indent=1))
