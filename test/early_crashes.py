#!/usr/bin/env python3
"""Checks that no time goes on what devices would have done after they crashed.

A plan should take about as long as it does with one slot too many for squads.
"""
import json
import pathlib
import random

from stopwatch import MOST_SLOTS_IN_SQUADS, seconds_to_run, timed_run

CASES = pathlib.Path(__file__).parent / "cases"
slow = []


def check_speed(name, seconds, fair):
    if seconds > 4 * fair + 0.1:
        slow.append(f"{name}: {seconds:.2f} s, where {fair:.3f} s would do")


plan = json.loads((CASES / "early_crash.json").read_text())
for name, options, slots in [
    ("early_crash", [], []),
    ("early_crash_in_fleets", ["--fleets", 2, "--devices", 1000], ["--slots", 64]),
]:
    report, seconds = timed_run(plan, *options, *slots)
    assert report == (CASES / f"{name}.out").read_text(), report
    check_speed(name, seconds, seconds_to_run(plan, MOST_SLOTS_IN_SQUADS + 1, *options))


def site(name, allocations, during, lifetime="1us", size="16", access=None):
    bugs = [{"name": "bug", "one_in": 1, "access": access}] if access else []
    timing = {"allocations": str(allocations), "during": during, "lifetime": lifetime}
    return {"name": name, **timing, "size": size, "bugs": bugs}


def early_bug(rng, during, delay):
    """Returns a site with one block, and a policy that surely crashes if it guards that block."""
    access, edge, quarantines = rng.choice(
        [
            ({"overflow": "1"}, "right", ["0s", "10m"]),
            ({"underflow": "1"}, "left", ["0s", "10m"]),
            ({"use_after_free": "0s"}, "random", ["0s", "10m"]),
            ({"use_after_free": delay}, "random", ["5s", "10m", "2h"]),
        ]
    )
    policy = {
        "name": "crashes",
        "slots": rng.choice([2, 16, 64, MOST_SLOTS_IN_SQUADS]),
        "quarantine": rng.choice(quarantines),
        "sampling": rng.choice([{"one_in": 1}, {"per_bytes": 16}]),
        "edge": edge,
        "on_catch": "crash",
    }
    return site("buggy", 1, during, access=access), policy


def all_crash(rng):
    """The rest of the run is busy, or a burst, and may be shut out of all but a reserve."""
    devices = rng.choice([1, 60, 2000, 50_000])
    during, delay = rng.choice(
        [("1ms..1h", "2s"), ("5m", "2s"), ("3ms", "1ms"), ("3ms..4ms", "1ms")]
    )
    buggy, policy = early_bug(rng, "1ms", delay)
    lifetime, size = rng.choice(["1us", "2h"]), rng.choice(["16", "16..8192"])
    sites = [buggy, site("busy", 100_000_000 // devices, during, lifetime, size)]
    if rng.random() < 0.4:
        policy.update(unseen_boost=rng.choice([1, 2]), unseen_reserve=1)
        sites.append(site("hog", policy["slots"], "0s", "2h"))

    return devices, sites, [policy]


def few_crash(rng):
    """Only a device that crashes would be busy, as its busy site gets no slot and keeps a boost."""
    buggy, policy = early_bug(rng, "0s", "2s")
    policy.update(slots=1, quarantine="2h", sampling={"one_in": 1 << 40}, unseen_boost=1 << 37)
    return 500, [buggy, site("busy", 10_000_000, "0s..1h")], [policy]


def others_run_on(rng):
    """Many policies crash, and one that samples as they do never does."""
    buggy, policy = early_bug(rng, "0s", "2s")
    policies = [{**policy, "name": f"{n}", "quarantine": f"{n}s"} for n in range(1, 200)]
    policies.append({**policy, "quarantine": "0s", "on_catch": "continue"})
    return 24, [buggy, site("busy", 10_000, "0s..1h")], policies


for shape, count in [(all_crash, 60), (few_crash, 20), (others_run_on, 6)]:
    for seed in range(count):
        rng = random.Random(seed)
        devices, sites, policies = shape(rng)
        workload = {"name": "app", "devices": devices, "duration": "1h", "sites": sites}
        plan = {"seed": seed, "workloads": [workload], "policies": policies}
        options = rng.choice([[], ["--fleets", 2]])
        check_speed(
            f"{shape.__name__} {seed}",
            seconds_to_run(plan, policies[0]["slots"], *options),
            seconds_to_run(plan, MOST_SLOTS_IN_SQUADS + 1, *options),
        )

assert not slow, "\n" + "\n".join(slow)
