#!/bin/sh
# Runs the two loads that the program is tuned on, and checks that their reports haven't changed.
# The checksums are those of the reports that one device at a time gives.
set -e
examples=$(dirname "$0")/../examples

expect_checksum() {
  expected=$1
  shift
  "$PROGRAM" --json "$@" > report.json
  echo "$expected  report.json" | sha256sum --check --quiet
}

python3 "$examples/many_sites.py" > many_sites.json
expect_checksum 099e6276f289e7b7046422b99bcfb32884fe24b22e8ac4b45497d5b39bde47d0 \
  many_sites.json --devices 100
expect_checksum 541aa61ca927a5c1c1c1a2e1e81fb80b3ef4411565ca8cb4ba29e73d8e3fc244 \
  many_sites.json
expect_checksum d7516307be2eb3d91eb084e357f527620ed272dffa97adca5bb702607b838f39 \
  "$examples/phones.json" --devices 500 --slots 4 --slots 16 --slots 64
expect_checksum ba52db817424406f29123b20e41ebdf6d9cdcebf16056927fa4b214f3e65bf57 \
  "$examples/phones.json" --devices 20000 --slots 4 --slots 16 --slots 64
