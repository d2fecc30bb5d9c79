#!/bin/sh
# Runs the example in README.md with the built program, $PROGRAM, and checks what it prints.
set -eu
. "$(dirname "$0")/common.sh"

block() { sed -n "/^\`\`\`$1\$/,/^\`\`\`\$/p" "$(dirname "$0")/../README.md" | sed '1d;$d'; }

block sh > example
block text > expected
[ -s example ] && [ -s expected ] || die "README.md has no example"

mkdir commands
ln -s "$PROGRAM" commands/diskmap
PATH="$PWD/commands:$PATH" TMPDIR="$PWD" sh -e example > printed 2>&1 || die "$(cat printed)"
diff expected printed
