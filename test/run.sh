#!/bin/sh
# Runs the built program, $PROGRAM, on the example. It starts in an empty folder.
set -eu

example=$(dirname "$0")/../examples/backbone

"$PROGRAM" "$example.json" > out
diff "$example.txt" out

code=0
echo '{' | "$PROGRAM" > out 2> err || code=$?
[ "$code" = 1 ]
[ ! -s out ]
grep -q '^commitments: ' err
