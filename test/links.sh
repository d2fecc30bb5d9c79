#!/bin/sh
# Runs the built program, $PROGRAM, on more hard-linked files than a map records, or on $1 of them.
set -eu

die() { echo "$1"; exit 1; }
bytes_in() { grep -o -m 1 "data-total=\"[0-9]*\"[^>]*><title>$1:" map.svg | cut -d '"' -f 2; }

mkdir -p home/Mail home/snap/1
head -c "$((${1:-12000} * 4))K" /dev/urandom | split -a 4 -b 4K - home/Mail/
cp -al home/Mail home/snap/1/Mail
head -c 4M /dev/urandom > home/snap/own
sync -f home
expected=$(du -sxB1 home/Mail | cut -f 1)

for options in "" "--skip Mail" "" "--skip Mail" "--skip snap" "--skip Mail --skip snap" ""; do
  "$PROGRAM" home map.svg $options
  case "$options" in
    *Mail*) ;;
    *) [ "$(bytes_in Mail)" = "$expected" ] || die "Mail has $(bytes_in Mail) bytes of $expected" ;;
  esac

  cp map.svg before.svg
  "$PROGRAM" home map.svg $options
  cmp map.svg before.svg
done
