#!/bin/sh
# Runs a workload with the most call sites that it may have, and one with a single site more.
set -e
cases=$(dirname "$0")/cases

"$PROGRAM" "$cases/most_call_sites.json" > out
diff "$cases/most_call_sites.out" out

sed s/999999/1000000/ "$cases/most_call_sites.json" > too_many.json
for options in "" --json "--devices 2" "--slots 0 --slots 257" "--fleets 2"; do
  code=0
  "$PROGRAM" too_many.json $options > out 2> err || code=$?
  test "$code" = 2
  test ! -s out
  grep -q 'workloads\[0\].*call sites' err
done
