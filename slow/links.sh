#!/bin/sh
# Runs test/links.sh with as many hard-linked files as a map remembers. They take 400 MB.
exec sh "$(dirname "$0")/../test/links.sh" 100000
