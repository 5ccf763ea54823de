# swatch

Compares students' painted color scales, as a color meter measured them, with the assignment. It
turns round strips that were scanned backward, leaves out repeated scans, writes a corrected
measurement file, and tells each student which steps are too light, too dark or too dull.

Build it with `stet release -o out/swatch`, and try it:

    out/swatch examples/assignment.txt examples/measurements.txt --out out/corrected.txt

The report begins:

    Ana
      Gray: strip A on lines 10-14
        Reversed, as it was scanned backward (average difference 2.08, not 38.40).
        Step 3 is too light: lightness 60.80, target 55.
      Red tints: strip B on lines 15-19
        Step 2 is too dark: lightness 50.70, target 55.
        Step 2 is too dull: chroma 45.87, target 55.57.

`--lightness UNITS` (3) and `--chroma UNITS` (5) set how far off a step may be. The exit code is 0,
or 1 if a strip was miscounted or like no scale, though the report and the file are still written.
It's 2 for a wrong option, a malformed file, or output that couldn't be written.

## One student's report
    out/swatch examples/assignment.txt examples/measurements.txt --out out/corrected.txt \
      --student Ana > out/ana.txt

`--student NAME` prints only that student's part of the report, word for word. NAME has to be a
whole `STUDENT` label, apart from case and the spaces around it, so "Ana" doesn't find "Ana Ruiz".
No NAME finds the strips that have no label. If it finds no strip, there's no report, nothing is
saved, and the exit code is 2. The code is 1 only if one of that student's own strips was miscounted
or like no scale. A malformed file is refused, whoever's row is at fault.

`--out` is still required, and that file still holds the whole class, corrected. So that no change
goes untold, each other scan that's reversed or left out gets a line on standard error:

    swatch: left out as a repeat for Ben: strip A on lines 20-24
    swatch: reversed for Ben: strip B on lines 30-34

These have no grades, and aren't part of the report, so `>` or a pipe leaves them out.

## The files
Both inputs are CGATS text, as in examples/: keyword lines, column names between
`BEGIN_DATA_FORMAT` and `END_DATA_FORMAT`, and a row on each line between `BEGIN_DATA` and
`END_DATA`. They need the columns `LAB_L`, `LAB_A` and `LAB_B`, in any order and among any others.
A file may hold several tables, so a class's files can be joined with `cat`, if each ends with a
line break. Label each student's work, since strips without a `STUDENT` are all reported together.

A label is a column, or a keyword line for a whole table, such as `STUDENT "Ana Ruiz"`. A `#`
after a space begins a comment. So in either input, a label's keyword line is refused if its value
is unquoted or missing, and its comment is `#` followed at once by a digit. Write
`STUDENT "Student #1"`, with the quotes.

| Label | In the assignment | In the measurements, where each is optional |
|-|-|-|
| `SCALE` | The scale that the row is the next step of | The scale to compare with, in place of the nearest |
| `STUDENT` | | Whose strip it is |
| `STRIP` | | The strip's name |

Patch names such as A1, A2, B1 in `SAMPLE_LOC`, `SAMPLE_NAME` or `SAMPLE_ID` name strips too. A
strip ends with its table, where a label changes, or where the patch numbers start again. To mark
strips by hand, put the line `# swatch: strip` above each, with no indent. One row with a name such
as "Paper", or with none, stops that column's names from dividing any strips in its table. The row
counts as a patch, so the strips that run together with it are likely to be reported as a miscount.
Remove it first.

Letters may run along the strips instead, as in A1, B1, C1 or 1A, 1B, 1C. Then the number names the
strip, and the letter is the patch number, with A or a as 1. A table's column is read that way if
each name is one letter and a whole number, some letter is A, and more pairs of neighboring rows
share their number than their letter.

## What it decides
Differences are CIE 1994 color differences, in which 1 is barely visible.

- **Scale.** A strip goes with the nearest scale that has as many steps, if it's within 20 on
  average.
- **Direction.** It's reversed only if the average difference is then at most two thirds of what it
  was, and at least 2 less. The report and a comment in the corrected file both say so. The readings
  move and the names stay, unless the strip's numbers count down by ones to 1, as in A5 to A1. Those
  are taken to be its steps, so its whole rows move. The numbers are those of the `STEP` column if
  the table has one, and otherwise the patch numbers. So names that run downward by design, such as
  Munsell's N9 to N1, need a `STEP` column that counts up.
- **Repeats.** A scan is left out if the same student has a later one for that scale that's kept,
  and is within 3 at every patch. Strips that differ more are all kept and graded. With no `STUDENT`
  label, the later scan also has to be in the same table, with the same strip name or none on
  either. For this, a strip or pass with no name goes by the one, if any, that it would have with
  the table to itself. Unnamed students who share both table and strip name can't be told apart, so
  one's scan may be left out as a repeat of another's.
- **Wrong count.** A strip with too few or too many patches is reported, isn't graded, and stays in
  the file as it was. So is one that has the same numbered name twice in a row, as in A1 A2 A2 A3,
  whatever else its table holds, unless that column only names the strips (see NOTES.md). A1 to A5
  and then A5 to A1 is two scans.
- **Skipped patches.** A strip with no `SCALE` label whose patch numbers go up or down by unequal
  amounts, as in A1 A2 A4 A5, is counted from its lowest number to its highest. If a scale has that
  many steps and is like the strip (within 20), the strip is a miscount of it. Of several, that's
  the most like, and the first on a tie. But a scan that lacks only its first or last patches,
  counts evenly, as A1 A3 A5 does, or has no patch numbers shows no gap. Without a `SCALE` label, it
  may be graded as a shorter scale of similar colors.
- **Passes.** A strip is divided into passes of equal length, with nothing to mark them, if each is
  a whole scan that the last one repeats. Of several ways, the one with the lowest average
  difference is taken, and the first scale's on a tie.
- **Dividing by color.** A *run* is a strip with no name that isn't repeated passes over one strip,
  and isn't refused for a doubled or skipped patch. It's divided if there's exactly one way to cut
  all its rows into two or more consecutive pieces. Each has to have at least two patches, be graded
  whole if it stood alone with its own labels and numbers, and have every patch within 20 of its
  step, in the direction that it's graded in. Each piece is then a scan like any other, and the
  report says of each that's kept that it was found by its colors. Each has a comment in the
  corrected file, which so reads back as the same strips. With no way, or several, the run stays
  whole. If it has at least two more patches than the longest scale has steps, the report says how
  to mark it by hand. Colors can't settle everything: two miscounted strips that meet in similar
  colors, and whose errors cancel, may be cut in the wrong place.
- **One strip or several.** A strip that matches a scale whole is only divided if the average
  difference over all its patches then falls: by any amount for passes, and to at most two thirds,
  and by at least 2, for pieces found by color. Otherwise it's graded whole. So badly painted strips
  may still be taken for one. So may two strips that are scanned together twice, since a pass isn't
  divided again until the corrected file is read.

## What's proved, and what's tested
The rules below are proved for every input, unless the program crashes. They all rest on some jobs
that are **only tested**:

- reading the options, the assignment's scales, and the files' lines, cells, numbers and labels
- finding where a strip ends, and giving it its own rows' colors, labels and patch numbers
- comparing names
- the formulas for the color difference, its average over a strip, and "more like"
- the report's wording, beyond what a rule gives, and replacing control characters in it

Where a rule has a gap of its own, it says so.

- **Rows.** Every row that's read is in exactly one scan, in order, also where a strip is divided
  into passes or by color. A strip is only divided into passes if its last pass repeats the others.
  Of the ways that are found, the one that fits best is taken, unless the strip fits a scale as well
  whole. *Only tested:* that every way to make passes is found, and the choice on a tie.
- **Dividing by color.** A run is divided by color exactly when there's one way, and that fits
  clearly better than any scale that it matches whole, by the rules above. No other strip is, and so
  never one that has a name. Each piece is marked as found by its colors, and the report says so of
  every graded scan with that mark. *Only tested:* that the mark isn't lost in between, and deciding
  whether a piece's own names would keep it in one strip.
- **Wrong count.** A strip is only graded against a scale with exactly one step for each of its
  rows. It isn't graded if it was found to have read a patch twice. If it was found to have skipped
  patches, it stays whole, and is a miscount of the scale that the rule above names. *Only tested:*
  finding doubled and skipped patches.
- **Scale.** Unless it's divided, or refused for a doubled or skipped patch, a strip with a `SCALE`
  label is matched to that scale whenever the counts agree. One without a label is matched to the
  nearest scale of its length exactly when that's within 20, except that it may be called a miscount
  if it's 5 units more like a scale of another length.
- **Direction.** A matched strip is reversed exactly when its best fit backward is clearly better,
  by the rule above, than its best fit as scanned.
- **Repeats.** A scan is left out exactly when the rule above says so. So one with no `STUDENT`
  label is never left out for a scan in another table or under another strip name. *Only tested:*
  finding the name that a strip would have with the table to itself.
- **The corrected file.** Reversing moves each reading whole, with the digits that were read. If the
  strip was found to count down to 1, its whole lines move, so each number keeps its own reading.
  Otherwise the names and labels stay in place. A scan that's left out, reversed or marked as found
  by its colors gets one comment, for the first of those that holds. Every other line is unchanged,
  including a miscounted strip's, but for `NUMBER_OF_SETS` in a table that loses rows. *Only
  tested:* finding that the numbers count down to 1, the counts that are written, the line ending,
  the encoding, and that the file reads back.
- **Changes are reported.** For every row that changes, the report names its scan's lines, and says
  that they were reversed or left out. With `--student`, either the report or a line on standard
  error says so. The file is only saved once all of that has been printed. *Only tested:* that the
  right student's name is shown with it.
- **One student's report.** It tells of every scan with that student's label, and all of it is in
  the class's report, word for word. Below the name, each line was written for one of those scans,
  or ends in "no strip found". No NAME finds a strip that has no label. *Only tested:* that
  `--student` prints this report and not the class's, that the class's tells them nothing more, that
  their lines quote nothing of a classmate's, that standard error has no grades, and refusing a NAME
  that finds nobody.
- **Steps.** The remarks for a graded scan call a step too light, too dark or too dull exactly when
  the patch for that step is past the tolerance. A strip that isn't matched gets "Not graded", and
  no remarks on its steps. *Only tested:* putting the remarks on steps into the report, and the
  numbers that they quote.

The exit code, and which scales get "no strip found", are only tested.

Checked on every run: the output isn't one of the inputs. It's proved that this check passes before
the save, and that no other file is written.

The tests include a model of a whole class, with several tables, shuffled columns, scales of four
lengths, and different ways to mark students and strips. Another lists every way to cut a short
strip. They also cut the power while saving, and run files of 100,000 rows, some of which are a
single run. No file from a real meter was at hand.
