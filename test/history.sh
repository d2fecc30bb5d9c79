#!/bin/sh
# Runs the built program, $PROGRAM, through histories that hide things and bring them back.
set -eu
. "$(dirname "$0")/common.sh"

survey() { "$PROGRAM" "$1" "$1.svg"; }

# A download comes and goes. The photos' sizes change first, so a first map would differ.
mkdir -p home/Downloads home/Photos
fill home/Downloads/old.zip 40K
for sizes in "16 12 8 4" "4 8 12 16"; do
  set -- $sizes
  for name in a b c d; do fill "home/Photos/$name" "$1K"; shift; done
  survey home
done
cp home.svg learned.svg
fill home/Downloads/big.iso 64M
survey home
! grep -q '<title>Photos' home.svg || die "the download didn't hide the photos"
rm home/Downloads/big.iso
survey home
cmp home.svg learned.svg

# Each survey shows another file beside one that stays, until more are hidden than a map remembers.
mkdir logs
fill logs/keep 64K
for day in $(seq 1001 2050); do
  write_random "logs/$day" 32K
  survey logs
  : > "logs/$day"
done
[ "$(wc -c < logs.svg)" -lt 100000 ] || die "the history made the map huge"

# Then as many as fit come back at once, as nested strips.
for day in $(seq 1581 2050); do write_random "logs/$day" 16K; done
sync logs/*
timeout 20 "$PROGRAM" logs logs.svg || die "bringing them back failed, or was slow"
grep -q '<title>1581:' logs.svg || die "they didn't come back"
cp logs.svg before.svg
survey logs
cmp logs.svg before.svg
