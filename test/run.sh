#!/bin/sh
# Runs the built program, $PROGRAM, on README.md's example.
set -eu
examples=$(dirname "$0")/../examples

"$PROGRAM" "$examples/assignment.txt" "$examples/measurements.txt" --out corrected > report
diff "$examples/report.txt" report
diff "$examples/corrected.txt" corrected

# A link is only another name for an input.
cp "$examples/measurements.txt" measurements
ln -s measurements link
code=0
"$PROGRAM" "$examples/assignment.txt" measurements --out link 2> error || code=$?
test "$code" = 2
grep -q 'would overwrite' error
cmp "$examples/measurements.txt" measurements

# Ben's report doesn't tell that Ana's strip was reversed. If standard error can't either, nothing
# is saved.
if [ -w /dev/full ]; then
  code=0
  "$PROGRAM" "$examples/assignment.txt" measurements --out untold --student Ben \
    > report 2> /dev/full || code=$?
  test "$code" = 2
  grep -q '^Ben$' report
  test ! -e untold
fi
