#!/bin/sh
# Tests the command line of the built program, $PROGRAM. It runs in an empty folder.
set -eu

"$PROGRAM" --help | grep -q usage

code=0
"$PROGRAM" missing 2> err || code=$?
[ "$code" = 2 ]
grep -q 'no such file or folder' err

"$(dirname "$0")/../examples/demo.sh" "$PROGRAM" 2> shown
grep -q '^divert ' shown
grep -q '^complete: ' shown
