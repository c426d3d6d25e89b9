#!/bin/sh
# Tests the exit codes of the built program, $PROGRAM. It runs in an empty folder.
set -e

"$PROGRAM" --help | grep -q -- --sold-out

code=0
"$PROGRAM" --slides slides 2> /dev/null || code=$?
test $code = 2
