"""Times the built program, for the scripts that check its speed."""
import json
import os
import resource
import subprocess

MOST_SLOTS_IN_SQUADS = 256


def children_seconds():
    usage = resource.getrusage(resource.RUSAGE_CHILDREN)
    return usage.ru_utime + usage.ru_stime


def timed_run(plan, *options):
    """Returns the report, and the processor time, which a busy machine changes little."""
    before = children_seconds()
    result = subprocess.run(
        [os.environ["PROGRAM"], "-", *map(str, options)],
        input=json.dumps(plan).encode(),
        stdout=subprocess.PIPE,
        env={**os.environ, "STET_CORES": "1"},
        check=True,
    )
    return result.stdout.decode(), children_seconds() - before


def seconds_to_run(plan, slots, *options):
    return timed_run(plan, "--slots", slots, *options)[1]
