#!/bin/sh
# Runs the example's 5,000 devices with a twin of each policy that crashes, on all cores and on one.
set -e
here=$(dirname "$0")
. "$here/cores.sh"
plan=$here/../examples/phones.json

python3 - "$plan" > twins.json <<'PLAN'
import json
import sys

plan = json.load(open(sys.argv[1]))
plan["policies"] += [
    {**policy, "name": policy["name"] + " crashes", "on_catch": "crash"}
    for policy in plan["policies"]
]
print(json.dumps(plan))
PLAN

"$PROGRAM" --json "$plan" > plain.json
same_on_one_core --json twins.json > mixed.json

python3 - <<'CHECK'
import json

plain = json.load(open("plain.json"))["policies"]
mixed = json.load(open("mixed.json"))["policies"]
assert len(mixed) == 12 and mixed[:6] == plain


def first_catch(policy):
    return min(bug["first_catch_us"] for bug in policy["bugs"] if bug["caught"])


for whole, cut in zip(plain, mixed[6:]):
    assert first_catch(cut) == first_catch(whole)
    assert cut["sampled"] < whole["sampled"]
    for bug, same in zip(cut["bugs"], whole["bugs"]):
        assert bug["caught"] == bug["devices_that_caught"]
        assert bug["caught"] + sum(bug["misses"].values()) == bug["planted"] == same["planted"]

    # The last bug is its workload's only one, so no other can hide it.
    assert cut["bugs"][-1]["caught"] == whole["bugs"][-1]["devices_that_caught"]
CHECK
