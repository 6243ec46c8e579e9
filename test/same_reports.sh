#!/bin/sh
# Runs the two loads that the program is tuned on, and checks that their reports haven't changed.
# The checksums come from the program as it was before it was tuned.
set -e
examples=$(dirname "$0")/../examples

expect_checksum() {
  expected=$1
  shift
  "$PROGRAM" --json "$@" > report.json
  echo "$expected  report.json" | sha256sum --check --quiet
}

python3 "$examples/many_sites.py" > many_sites.json
expect_checksum b3c46df5aba0a682d778ab85835aea6b4a1796a6a0f4ddf963e9afa116a113ef \
  many_sites.json --devices 100
expect_checksum 3dbb38e032f1dae9a56c5be928ba237dbe1d7b06c971653b0fa5dab6009ff750 \
  many_sites.json
expect_checksum f052273b955011bd3514f089cf9544643d1f53a34f4db3e8ab43b02f53015366 \
  "$examples/phones.json" --devices 500 --slots 4 --slots 16 --slots 64
expect_checksum 3d92ce915d361972d7dbc08d6b2a073a6383bb561a16b67a82c63f7371c003ec \
  "$examples/phones.json" --devices 20000 --slots 4 --slots 16 --slots 64
