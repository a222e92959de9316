#!/bin/sh
# Runs the example in README.md on the built program, and compares it with what's shown there.
set -eu

block() { sed -n "/^\`\`\`$1\$/,/^\`\`\`\$/p" "$(dirname "$0")/../README.md" | sed '1d;$d'; }

mkdir tmp
ln -s "$PROGRAM" tmp/catcher
block sh | grep -v '^stet build' > example.sh

code=0
sh example.sh 2> checks || code=$?
test "$code" = 1
block csv | diff - tmp/rows.csv
block text | diff - checks
