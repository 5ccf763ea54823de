#!/bin/sh
# Runs the built program, $PROGRAM, on the files in examples/.
set -eu
examples=$(dirname "$0")/../examples

"$PROGRAM" "$examples/assignment.txt" "$examples/assignment.txt" -o fixed > report
test "$(grep -c 'No step is too light' report)" = 2
cmp "$examples/assignment.txt" fixed
