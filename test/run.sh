#!/bin/sh
# Tests the output and exit codes of the built program, $PROGRAM.
set -e
here=$(dirname "$0")

"$PROGRAM" "$here/small.json" > out
diff "$here/small.out" out

"$PROGRAM" --json "$here/small.json" > out
grep -q '"first_catch_us": 90000000' out

code=0
"$PROGRAM" missing.json 2> err || code=$?
test "$code" = 2
grep -q 'no such file or folder' err

code=0
"$PROGRAM" "$here/small.json" > /dev/full 2> err || code=$?
test "$code" = 1
grep -q 'the output is incomplete' err
