#!/bin/sh
# Runs --fleets through the built program: the most that it allows, and README.md's example.
set -e
here=$(dirname "$0")
. "$here/cores.sh"
small=$here/cases/some_fleets_left_out.json

same_on_one_core --json "$small" --fleets 10000 --devices 20 > most.json

"$PROGRAM" --json "$here/../examples/phones.json" --fleets 100 --slots 64 > phones.json

python3 - <<'CHECK'
import json

# The first policy guards every block, and the second only half of them.
every, half = json.load(open("most.json"))["policies"]
assert half["on_time"] < every["on_time"] <= every["counted"] == half["counted"] == 10000
assert every["sampled"] == 10000 * 20 * 2

study = json.load(open("phones.json"))
on_time = {policy["name"]: policy["on_time"] for policy in study["policies"]}
assert (on_time["baseline@64"], on_time["eager@64"]) == (6, 14)
assert study["best"] == "unseen-first"
CHECK
