#!/bin/sh
# Runs a workload with the most call sites that it may have, and one with a single site more.
set -e
cases=$(dirname "$0")/cases

"$PROGRAM" "$cases/most_call_sites.json" > out
diff "$cases/most_call_sites.out" out

code=0
sed s/999999/1000000/ "$cases/most_call_sites.json" | "$PROGRAM" - > out 2> err || code=$?
test "$code" = 2
test ! -s out
grep -q 'call sites' err
