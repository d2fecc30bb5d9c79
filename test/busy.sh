#!/bin/sh
# Runs the built program, $PROGRAM, on a folder that has a deep branch and is in use.
set -eu

die() { echo "$1"; exit 1; }

bottom="top/p/a/$(printf 'd/%.0s' $(seq 63))"
mkdir -p top/p/z "$bottom"
head -c 16M /dev/urandom > top/p/z/big
sync top/p/z/big
(cd "$bottom" && touch $(seq 3000))
expected=$(du -sxB1 top | cut -f 1)

timeout 120 sh -c 'while [ ! -e stop ]; do : > top/p/lock; rm top/p/lock; done' &
trap ': > stop; wait' EXIT
for survey in $(seq 20); do
  "$PROGRAM" top map.svg 2> errors
  [ ! -s errors ] || die "survey $survey: $(cat errors)"
  total=$(grep -o -m 1 'data-total="[0-9]*"' map.svg | tr -dc 0-9)
  [ "$total" = "$expected" ] || die "survey $survey has $total bytes, but du says $expected"
  ! grep -q -e '<circle' -e '+ ?' map.svg || die "survey $survey has a doubt"
done
