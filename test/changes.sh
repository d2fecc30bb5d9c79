#!/bin/sh
# Runs the built program, $PROGRAM, with --changes, on more files than a map records.
set -eu
. "$(dirname "$0")/common.sh"

# Saves the report, and checks it against du. Repeating the command has to change nothing.
survey() {
  "$PROGRAM" home map.svg --changes > report
  change=$(($(used home) - before))
  before=$(used home)
  sum=$(head -n -1 report | awk '{ sum += $1 } END { printf "%d", sum }')
  total=$(tail -n 1 report | cut -f 1)
  [ "$sum" -eq "$change" ] && [ "$total" -eq "$change" ] || die "du says $change: $(cat report)"

  cp map.svg first.svg
  [ "$("$PROGRAM" home map.svg --changes)" = "$(printf '0\t0 B\ttotal\t./')" ] || die "it invented a change"
  cmp map.svg first.svg
}

expect_first() {
  [ "$(head -n 1 report | cut -f 3,4 | tr '\t' ' ')" = "$1" ] || die "expected $1: $(cat report)"
}

mkdir -p home/many home/Downloads
head -c 48000K /dev/urandom | split -a 3 -b 4K - home/many/
: > home/many/tiny
sync -f home
"$PROGRAM" home map.svg
before=$(used home)

fill home/many/tiny 1M
survey
expect_first "new many/tiny"
grep -q '<title>+1.0 MiB new many/tiny' map.svg || die "it has no mark"

# This is nearly as many changes as can have lines.
for number in $(seq 90); do fill "home/many/$number" 64K; done
survey
[ "$(cut -f 3 report | grep -c new)" -eq 90 ] || die "expected 90 new files: $(cat report)"

fill "home/Downloads/$(printf 'odd\377\t\n<name>')" 2M
survey
expect_first "new Downloads/odd���<name>"

rm -r home/many
survey
expect_first "gone many/"

if "$PROGRAM" home map.svg --changes > /dev/full 2> errors; then die "a lost report went unnoticed"; fi
grep -q 'its report was lost' errors || die "$(cat errors)"
