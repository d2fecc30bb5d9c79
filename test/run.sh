#!/bin/sh
# Runs the built program, $PROGRAM, on a real file system. It starts in an empty folder.
set -eu

die() { echo "$1"; exit 1; }
fill() { head -c "$2" /dev/urandom > "$1"; }

expect_same_total_as_du() {
  total=$(grep -o -m 1 'data-total="[0-9]*"' "$2" | tr -dc 0-9)
  expected=$(du -sxB1 "$1" | cut -f 1)
  [ "$total" = "$expected" ] || die "$2 has $total bytes, but du says $expected"
}

# Sparse files, links, pipes and names that aren't UTF-8 count as they do for du.
mkdir -p tree/music tree/photos/2026 tree/empty
fill tree/music/song 900K
fill tree/photos/2026/cat 500K
fill "tree/$(printf 'odd\377\n<name>')" 300K
truncate -s 10G tree/sparse
ln -s .. tree/photos/loop
mkfifo tree/pipe
sync tree/music/song tree/photos/2026/cat tree/odd*
"$PROGRAM" tree map.svg
expect_same_total_as_du tree map.svg
