# What the scripts here share. It has no #! line, so it isn't run as a test.

die() { echo "$1"; exit 1; }

# write_random FILE SIZE. No file system can compress such data.
write_random() { head -c "$2" /dev/urandom > "$1"; }

# fill FILE SIZE. This also waits for the file to be given its blocks.
fill() { write_random "$1" "$2"; sync "$1"; }

# used FOLDER [DU_OPTION...]
used() { du -sxB1 "$@" | cut -f 1; }

# bytes_at PATH MAP, where the top's path is a dot.
bytes_at() { grep -o -m 1 "data-total=\"[0-9]*\"[^>]*><title>$1:" "$2" | cut -d '"' -f 2; }

# expect_total MAP BYTES
expect_total() {
  found=$(bytes_at '\.' "$1")
  [ -n "$found" ] && [ "$found" = "$2" ] || die "$1 has $found bytes, but du says $2"
}
