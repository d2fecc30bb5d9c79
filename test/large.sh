#!/bin/sh
# Runs the built program, $PROGRAM, on a tree that's crowded, full of hard links, and deeper than
# the longest path that Linux accepts.
set -eu
. "$(dirname "$0")/common.sh"

mkdir -p tree/crowd tree/many
head -c 28M /dev/urandom | split -b 64K - tree/crowd/
for folder in $(seq 25); do
  mkdir "tree/many/$folder"
  (cd "tree/many/$folder" && touch $(seq 1000))
done
cp -al tree/many tree/many-again
cp -al tree/crowd tree/crowd-again
mkdir -p "tree/$(printf 'a-long-way-down-%s/' $(seq 400))"

expect_exact_and_steady() {
  sync tree/crowd/*
  "$PROGRAM" tree map.svg
  expect_total map.svg "$(used tree)"

  cp map.svg before.svg
  "$PROGRAM" tree map.svg
  cmp map.svg before.svg
}

expect_exact_and_steady

# One file in the middle of the crowd grows, and squeezes its neighbors thin.
head -c 16M /dev/urandom >> tree/crowd/hh
expect_exact_and_steady
