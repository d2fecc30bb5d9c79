#!/bin/sh
# Runs the built program, $PROGRAM, on more hard-linked files than a map records, or on $1 of them.
set -eu
. "$(dirname "$0")/common.sh"

mkdir -p home/Mail home/snap/1
head -c "$((${1:-12000} * 4))K" /dev/urandom | split -a 4 -b 4K - home/Mail/
cp -al home/Mail home/snap/1/Mail
fill home/snap/own 4M
sync -f home
expected=$(used home/Mail)

for options in "" "--skip Mail" "" "--skip Mail" "--skip snap" "--skip Mail --skip snap" ""; do
  "$PROGRAM" home map.svg $options
  mail=$(bytes_at Mail map.svg)
  case "$options" in
    *Mail*) ;;
    *) [ "$mail" = "$expected" ] || die "Mail has $mail bytes of $expected" ;;
  esac

  cp map.svg before.svg
  "$PROGRAM" home map.svg $options
  cmp map.svg before.svg
done
