#!/bin/sh
# Runs the built program, $PROGRAM, on far more than a class: 10,000 students, each of whom
# scanned a strip forward and then backward.
set -eu

awk 'BEGIN {
  print "BEGIN_DATA_FORMAT STUDENT SAMPLE_NAME LAB_L LAB_A LAB_B END_DATA_FORMAT\nBEGIN_DATA"
  for (student = 0; student < 10000; student++) {
    for (step = 0; step < 5; step++) print "S" student, "A" step + 1, 20 + 17.5 * step, 0, 0
    for (step = 0; step < 5; step++) print "S" student, "A" step + 1, 90 - 17.5 * step, 0, 0
  }
  print "END_DATA"
}' > measurements

"$PROGRAM" "$(dirname "$0")/../examples/assignment.txt" measurements --out corrected > report
test "$(grep -c 'Left out' report)" = 10000
test "$(grep -c 'Reversed' report)" = 10000
test "$(grep -c ' A1 20 0 0$' corrected)" = 10000
test "$(grep -c '^S' corrected)" = 50000

# One of them, whose name begins many others'.
"$PROGRAM" "$(dirname "$0")/../examples/assignment.txt" measurements --out whole --student s1 \
  > own 2> notices
awk -v RS= '$1 == "S1"' report | diff - own
cmp corrected whole
test "$(grep -c '^swatch: left out' notices)" = 9999
test "$(grep -c '^swatch: reversed' notices)" = 9999

# As many unnamed students, with a table each, whose rightly named rows count down.
awk 'BEGIN {
  for (student = 0; student < 10000; student++) {
    print "BEGIN_DATA_FORMAT SAMPLE_NAME LAB_L LAB_A LAB_B END_DATA_FORMAT\nBEGIN_DATA"
    for (step = 4; step >= 0; step--) print "A" step + 1, 20 + 17.5 * step, 0, 0
    print "END_DATA"
  }
}' > measurements

"$PROGRAM" "$(dirname "$0")/../examples/assignment.txt" measurements --out corrected > report
test "$(grep -c 'One of 10000 strips' report)" = 10000
test "$(grep -c '^A1 20 0 0$' corrected)" = 10000

# One run of 100,000 rows, with nothing to mark its strips, no two of which are repeats.
awk 'BEGIN {
  print "BEGIN_DATA_FORMAT SAMPLE_ID LAB_L LAB_A LAB_B END_DATA_FORMAT\nBEGIN_DATA"
  for (strip = 0; strip < 20000; strip++) {
    for (step = 0; step < 5; step++) {
      error = 3.2 * (int(strip / 8 ^ step) % 8) - 11
      print ++row, 20 + 17.5 * step + error, 0, 0
    }
  }
  print "END_DATA"
}' > measurements

"$PROGRAM" "$(dirname "$0")/../examples/assignment.txt" measurements --out corrected > report
test "$(grep -c 'Found by its colors in lines 3-100002\.' report)" = 20000
test "$(grep -c '^# swatch: found a strip of 5 rows by its colors$' corrected)" = 20000

# One that could be cut into twos and threes in countless ways.
awk 'BEGIN {
  print "BEGIN_DATA_FORMAT SCALE LAB_L LAB_A LAB_B END_DATA_FORMAT\nBEGIN_DATA"
  for (row = 0; row < 5; row++) print (row < 2 ? "Two" : "Three"), 50, 0, 0
  print "END_DATA"
}' > assignment
awk 'BEGIN {
  print "BEGIN_DATA_FORMAT LAB_L LAB_A LAB_B END_DATA_FORMAT\nBEGIN_DATA"
  for (row = 0; row < 100001; row++) print 50, 0, 0
  print "END_DATA"
}' > measurements

code=0
"$PROGRAM" assignment measurements --out corrected > report || code=$?
test "$code" = 1
grep -q 'If this is several strips' report
cmp measurements corrected

# 10,000 students who scanned a five-step gray twice, which is as long as a ten-step one.
awk 'BEGIN {
  print "BEGIN_DATA_FORMAT SCALE LAB_L LAB_A LAB_B END_DATA_FORMAT\nBEGIN_DATA"
  for (step = 0; step < 10; step++) print "Ten", 20 + 70 * step / 9, 0, 0
  for (step = 0; step < 5; step++) print "Five", 20 + 17.5 * step, 0, 0
  print "END_DATA"
}' > assignment
awk 'BEGIN {
  print "BEGIN_DATA_FORMAT STUDENT SAMPLE_ID LAB_L LAB_A LAB_B END_DATA_FORMAT\nBEGIN_DATA"
  for (row = 0; row < 100000; row++) print "S" int(row / 10), row + 1, 20 + 17.5 * (row % 5), 0, 0
  print "END_DATA"
}' > measurements

"$PROGRAM" assignment measurements --out corrected > report
test "$(grep -c 'Left out' report)" = 10000
test "$(grep -c 'Ten: no strip found' report)" = 10000
