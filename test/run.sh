#!/bin/sh
# Tests the command line of the built program, $PROGRAM.
set -e

"$PROGRAM" --help | grep -q -- --top-floor

code=0
"$PROGRAM" A B 2> err || code=$?
[ "$code" = 2 ]
grep -q -- --top-floor err
