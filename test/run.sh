#!/bin/sh
# Tests the output and exit codes of the built program, $PROGRAM.
set -eu

"$PROGRAM" > out
grep -qx 'Audit passed' out

code=0
"$PROGRAM" --validators 5 2> err || code=$?
[ "$code" = 2 ]

code=0
"$PROGRAM" > /dev/full 2> err || code=$?
[ "$code" = 3 ]
