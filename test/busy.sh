#!/bin/sh
# Runs the built program, $PROGRAM, on a folder that has a deep branch and is in use.
set -eu
. "$(dirname "$0")/common.sh"

bottom="top/p/a/$(printf 'd/%.0s' $(seq 63))"
mkdir -p top/p/z "$bottom"
fill top/p/z/big 16M
(cd "$bottom" && touch $(seq 3000))
expected=$(used top)

timeout 120 sh -c 'while [ ! -e stop ]; do : > top/p/lock; rm top/p/lock; done' &
trap ': > stop; wait' EXIT
for survey in $(seq 20); do
  "$PROGRAM" top map.svg 2> errors
  [ ! -s errors ] || die "survey $survey: $(cat errors)"
  expect_total map.svg "$expected"
  ! grep -q -e '<circle' -e '+ ?' map.svg || die "survey $survey has a doubt"
done
