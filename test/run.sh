#!/bin/sh
# Tests the command line of the built program, $PROGRAM. It runs in an empty folder.
set -eu

"$PROGRAM" --help | grep -q usage

code=0
"$PROGRAM" missing 2> err || code=$?
[ "$code" = 2 ]
grep -q 'no such file or folder' err

project=$(dirname "$0")/..
"$project/examples/demo.sh" "$PROGRAM" 2> shown
grep -q '^divert ' shown
grep -q '^complete: ' shown

# The example runs as README.md shows it, in its only block of text.
sed -n '/^```text$/,/^```$/p' "$project/README.md" | grep -v '^```' | diff - shown
