#!/bin/sh
# Tests the output and exit codes of the built program, $PROGRAM.
set -eu

"$PROGRAM" > out
grep -qx 'Audit passed' out

code=0
"$PROGRAM" --validators 5 2> err || code=$?
[ "$code" = 2 ]

code=0
"$PROGRAM" > /dev/full 2> err || code=$?
[ "$code" = 3 ]

echo close > script
"$PROGRAM" --play script > out
grep -qx 'end: season 2 closes' out

code=0
"$PROGRAM" --play script > /dev/full 2> err || code=$?
[ "$code" = 3 ]
