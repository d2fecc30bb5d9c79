#!/bin/sh
# Runs the built program, $PROGRAM, on 20,000 folders, each inside the last.
set -eu
. "$(dirname "$0")/common.sh"

trap 'rm -rf chain' EXIT

# No path could name the innermost, so they're made from the bottom up, a thousand at a time.
part=$(printf '/d%.0s' $(seq 999))
mkdir -p "chain/d$part"
for _ in $(seq 19); do
  mkdir -p "next/d$part"
  mv chain/d "next/d$part/d"
  mv next/d chain/d
done

# README.md gives 7 s, and the rest is for a slower machine.
(ulimit -t 30 && ulimit -n 128 && "$PROGRAM" chain map.svg) || die "the survey failed, or was slow"
expect_total map.svg "$(used chain)"
