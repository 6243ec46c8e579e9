#!/usr/bin/env python3
"""Checks that no time goes on what devices would have done after they crashed.

A plan should take about as long as it does with one slot too many for squads.
"""
import json
import pathlib

from stopwatch import MOST_SLOTS_IN_SQUADS, seconds_to_run, timed_run

CASES = pathlib.Path(__file__).parent / "cases"
slow = []


def check_speed(name, seconds, fair):
    if seconds > 4 * fair + 0.1:
        slow.append(f"{name}: {seconds:.2f} s, where {fair:.3f} s would do")


plan = json.loads((CASES / "early_crash.json").read_text())
for name, options, slots in [
    ("early_crash", [], []),
    ("early_crash_in_fleets", ["--fleets", 2, "--devices", 1000], ["--slots", 64]),
]:
    report, seconds = timed_run(plan, *options, *slots)
    assert report == (CASES / f"{name}.out").read_text(), report
    check_speed(name, seconds, seconds_to_run(plan, MOST_SLOTS_IN_SQUADS + 1, *options))

assert not slow, "\n" + "\n".join(slow)
