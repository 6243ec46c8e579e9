#!/bin/sh
# Runs the example's 5,000 devices through the built program, on all cores and on one.
set -e
here=$(dirname "$0")
. "$here/cores.sh"

same_on_one_core --json "$here/../examples/phones.json" > report.json

python3 - <<'CHECK'
import json

report = json.load(open("report.json"))
policies = {policy["name"]: policy for policy in report["policies"]}
assert report["devices"] == 5000

for policy in policies.values():
    assert policy["most_slots_used"] <= policy["slots"]
    for bug, same in zip(policy["bugs"], policies["baseline"]["bugs"]):
        assert bug["planted"] == same["planted"] > 0
        assert bug["planted"] == bug["at_guard"] + bug["in_freed_slot"] + sum(bug["misses"].values())

# The lessons that README.md draws from this plan.
underflow, cold_overflow = 0, 1
assert policies["right-only"]["bugs"][underflow]["caught"] == 0
assert policies["baseline"]["bugs"][underflow]["caught"] > 0
assert policies["eager"]["hogged_share"] > 0.8
for name, policy in policies.items():
    assert (policy["bugs"][cold_overflow]["caught"] > 0) == (name == "unseen-first")
CHECK
