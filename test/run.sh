#!/bin/sh
# Runs the built program, $PROGRAM, on a real file system. It starts in an empty folder.
set -eu
. "$(dirname "$0")/common.sh"

# Sparse files, links, pipes and names that aren't UTF-8 count as they do for du.
mkdir -p tree/music tree/photos/2026 tree/empty
fill tree/music/song 900K
fill tree/photos/2026/cat 500K
fill "tree/$(printf 'odd\377\n<name>')" 300K
truncate -s 10G tree/sparse
ln tree/music/song tree/photos/song
ln -s .. tree/photos/loop
mkfifo tree/pipe
"$PROGRAM" tree map.svg
expect_total map.svg "$(used tree)"

# Root may read anything, so it runs the program without that right.
bound_by_modes() {
  if [ "$(id -u)" = 0 ]; then
    setpriv --bounding-set=-dac_override,-dac_read_search "$@"
  else
    "$@"
  fi
}

mkdir -p shared/locked shared/names-only
fill shared/locked/secret 900K
fill shared/names-only/secret 900K
chmod 0 shared/locked
chmod 444 shared/names-only
trap 'chmod 755 shared/locked shared/names-only' EXIT
bound_by_modes "$PROGRAM" shared shared.svg 2> warnings
for name in locked names-only; do
  grep -q "$name: size unknown" shared.svg || die "$name has no pin"
  grep -q "$name: size unknown" warnings || die "$name wasn't reported"
done
seen=$(bound_by_modes du -sB1 shared 2> /dev/null | cut -f 1)
expect_total shared.svg "$seen"

cp map.svg first.svg
"$PROGRAM" tree map.svg
cmp map.svg first.svg
