#!/bin/sh
# Runs the built program, $PROGRAM, on far more than a class: 10,000 students, each of whom
# scanned a strip forward and then backward.
set -eu

awk 'BEGIN {
  print "BEGIN_DATA_FORMAT STUDENT SAMPLE_NAME LAB_L LAB_A LAB_B END_DATA_FORMAT\nBEGIN_DATA"
  for (student = 0; student < 10000; student++) {
    for (step = 0; step < 5; step++) print "S" student, "A" step + 1, 20 + 17.5 * step, 0, 0
    for (step = 0; step < 5; step++) print "S" student, "A" step + 1, 90 - 17.5 * step, 0, 0
  }
  print "END_DATA"
}' > measurements

"$PROGRAM" "$(dirname "$0")/../examples/assignment.txt" measurements --out corrected > report
test "$(grep -c 'Left out' report)" = 10000
test "$(grep -c 'Reversed' report)" = 10000
test "$(grep -c ' A1 20 0 0$' corrected)" = 10000
test "$(grep -c '^S' corrected)" = 50000

# As many unnamed students, with a table each, whose rightly named rows count down.
awk 'BEGIN {
  for (student = 0; student < 10000; student++) {
    print "BEGIN_DATA_FORMAT SAMPLE_NAME LAB_L LAB_A LAB_B END_DATA_FORMAT\nBEGIN_DATA"
    for (step = 4; step >= 0; step--) print "A" step + 1, 20 + 17.5 * step, 0, 0
    print "END_DATA"
  }
}' > measurements

"$PROGRAM" "$(dirname "$0")/../examples/assignment.txt" measurements --out corrected > report
test "$(grep -c 'One of 10000 strips' report)" = 10000
test "$(grep -c '^A1 20 0 0$' corrected)" = 10000
