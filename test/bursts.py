#!/usr/bin/env python3
"""Checks that no shape of burst makes a plan slow.

A plan should take about as long as it does a device at a time, or as it does with its bursts spread
over a second. Which of those is longer depends on how the program was built.
"""
import itertools

from stopwatch import MOST_SLOTS_IN_SQUADS, seconds_to_run


def plan_with_bursts(micros, copies, one_in, boost):
    sites = [
        {
            "name": f"burst {minute}",
            "copies": copies,
            "allocations": str(100_000 // copies),
            "during": f"{minute}m..{minute}m{micros}us",
            "size": "8..64",
            "lifetime": "1us",
        }
        for minute in range(3)
    ]
    policy = {
        "name": "policy",
        "slots": 1,
        "quarantine": "0s",
        "sampling": {"one_in": one_in},
        "unseen_boost": boost,
    }
    workload = {"name": "app", "devices": 16, "duration": "1h", "sites": sites}
    return {"workloads": [workload], "policies": [policy]}


slow = []
for shape in itertools.product([1, 30, 1000], [30, 1000], [1, 4, 1000]):
    spread = seconds_to_run(plan_with_bursts(1_000_000, *shape), MOST_SLOTS_IN_SQUADS)
    for micros in [0, 10, 1000]:
        plan = plan_with_bursts(micros, *shape)
        fair = max(spread, seconds_to_run(plan, MOST_SLOTS_IN_SQUADS + 1))
        seconds = seconds_to_run(plan, MOST_SLOTS_IN_SQUADS)
        if seconds > 8 * fair + 0.2:
            slow.append(f"{(micros, *shape)}: {seconds:.2f} s, where {fair:.3f} s would do")

assert not slow, "by (micros, copies, one_in, boost):\n" + "\n".join(slow)
