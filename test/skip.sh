#!/bin/sh
# Runs the built program, $PROGRAM, with --skip, on a real file system.
set -eu
. "$(dirname "$0")/common.sh"

rows() { grep -c '>Left out: ' map.svg; }

odd=$(printf 'odd\377\n<name>')
mkdir -p home/snapshots/monday home/many
fill home/snapshots/monday/old 900K
fill home/keep 300K
fill "home/$odd" 200K
fill home/-dash 100K
(cd home/many && touch $(seq 5000))

# Listing a folder would bring its access time up to date, on a file system that keeps those.
touch -a -d @1000 home/snapshots
"$PROGRAM" home map.svg --skip snapshots --skip "$odd" --skip=-dash 2> errors
[ "$(stat -c %X home/snapshots)" -eq 1000 ] || die "the skipped folder was listed"
[ ! -s errors ] || die "$(cat errors)"
expect_total map.svg "$(used home --exclude snapshots --exclude 'odd*' --exclude=-dash)"
[ "$(rows)" -eq 3 ] || die "the legend has $(rows) rows"

# However many there are, each is in the legend or on standard error, whatever their order.
"$PROGRAM" home map.svg --fresh $(seq -f '--skip many/%g' 10000) 2> errors
[ "$(rows)" -eq 5000 ] && [ "$(wc -l < errors)" -eq 5000 ] || die "some paths were lost"
"$PROGRAM" home other.svg $(seq -f '--skip many/%g' 10000 -1 1) 2> other-errors
cmp map.svg other.svg
cmp errors other-errors
