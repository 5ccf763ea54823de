# swatch

Art students paint scales of evenly stepped color, and measure them with a color meter. swatch is a
command that compares the meter's file with the assignment, and tells each student which steps are
too light, too dark or too dull. It also writes a corrected copy of the meter's file, in which
strips that were scanned backward are turned round, and repeated scans are left out.

## Running it
swatch reads two files, both in the CGATS text format that meters write. Each row gives one color,
as its lightness (`LAB_L`) and two color coordinates (`LAB_A` and `LAB_B`).

The assignment has a row for each *step* of each *scale*. This is from examples/assignment.txt:

    BEGIN_DATA_FORMAT
    SCALE LAB_L LAB_A LAB_B
    END_DATA_FORMAT
    NUMBER_OF_SETS 10
    BEGIN_DATA
    Gray 20 0 0
    Gray 37.5 0 0
    Gray 55 0 0
    ...

A student paints a scale as a *strip*, with a *patch* for each step. The measurements have a row for
each patch that the meter read. This is from examples/measurements.txt, where A1 is the first patch
of strip A:

    BEGIN_DATA_FORMAT
    STUDENT SAMPLE_NAME LAB_L LAB_A LAB_B
    END_DATA_FORMAT
    NUMBER_OF_SETS 25
    BEGIN_DATA
    Ana A1 89.40 -0.20 1.10
    Ana A2 73.15 -0.31 0.52
    Ana A3 60.80 -0.44 -0.60
    ...

From the top of this project, build the program and run it on those two files:

    stet release -o out/swatch
    out/swatch examples/assignment.txt examples/measurements.txt --out out/corrected.txt

It saves out/corrected.txt, and prints a report that begins:

    Ana
      Gray: strip A on lines 10-14
        Reversed, as it was scanned backward (average difference 2.08, not 38.40).
        Step 3 is too light: lightness 60.80, target 55.
      Red tints: strip B on lines 15-19
        Step 2 is too dark: lightness 50.70, target 55.
        Step 2 is too dull: chroma 45.87, target 55.57.

A difference of 1 is barely visible, and chroma is how vivid a color is. A step may be off by 3 in
lightness, and be 5 too low in chroma. `--lightness UNITS` and `--chroma UNITS` change those.

The exit code is 0 if all went well. It's 1 if a strip was miscounted or like no scale, though the
report and the file are still written. It's 2 for a wrong option, a malformed file, or output that
couldn't be written.

### One student's report
`--student NAME` prints only that student's part of the report, word for word:

    out/swatch examples/assignment.txt examples/measurements.txt --out out/corrected.txt \
      --student Ana > out/ana.txt

`--out` is still required, and that file still holds the whole class, corrected. So that no change
goes untold, each other scan that's reversed or left out gets a line on standard error:

    swatch: left out as a repeat for Ben: strip A on lines 20-24
    swatch: reversed for Ben: strip B on lines 30-34

These have no grades, and aren't part of the report, so `>` or a pipe leaves them out.

## Scans, passes, runs and pieces
A *scan* is one trip of the meter along a strip. The file usually shows where each scan ends, by
patch names or by the *labels* `STUDENT`, `SCALE` and `STRIP`. But some meters just number their
rows straight through, so that several scans look like one long strip. swatch then divides it:

- A *pass* is one of several scans of the same strip, which follow each other with nothing to mark
  them off. Only the last pass is graded.
- A *run* is a strip with no name, which may really be several different strips. One that can be
  divided into passes isn't a run, and nor is one that's refused for a doubled or skipped patch.
- A *piece* is one of the strips that are found in a run by their colors.

## What's proved, and what's tested
The rules below are proved for every input, unless the program crashes. Their exact conditions and
numbers are in the fine print, under "What it decides". They all rest on these jobs, which are
**only tested**:

- reading the options, the assignment's scales, and the files' lines, cells, numbers and labels
- finding where a strip ends, and giving it its own rows' colors, labels and patch numbers
- comparing names
- the formulas for the color difference, its average over a strip, and "more like"
- the report's wording, beyond what a rule gives, and replacing control characters in it

Where a rule has a gap of its own, its last sentence says so.

- **Rows.** Every row that's read is in exactly one scan, in order, even where a strip is divided.
- **Scale.** Unless it's divided, or refused for a doubled or skipped patch, a strip with a `SCALE`
  label is matched to that scale whenever the counts agree. One without a label is matched to the
  nearest scale of its length exactly when that's within 20, except that it may be called a miscount
  if it's 5 units more like a scale of another length.
- **Direction.** A matched strip is reversed exactly when its best fit backward is clearly better
  than its best fit as scanned.
- **Wrong count.** A strip is only graded against a scale with exactly one step for each of its
  rows. It isn't graded if it was found to have read a patch twice. If it was found to have skipped
  patches, it stays whole, and is a miscount of the scale that it skipped them in. Finding doubled
  and skipped patches is only tested.
- **Steps.** The remarks for a graded scan call a step too light, too dark or too dull exactly when
  the patch for that step is past the tolerance. A strip that isn't matched gets "Not graded", and
  no remarks on its steps. Putting those remarks into the report, and the numbers that they quote,
  are only tested.
- **Repeats.** A scan is left out exactly when a later one that's kept repeats it. One with no
  `STUDENT` label is never left out for a scan in another table or under another strip name. Finding
  the name that a strip would have with the table to itself is only tested.
- **Passes.** A strip is only divided into passes if its last pass repeats the others. Of the ways
  that are found, the one that fits best is taken, unless the strip fits a scale as well whole.
  Finding every way, and the choice on a tie, are only tested.
- **Pieces.** A run is divided by color exactly when there's one way, and that fits clearly better
  than any scale that it matches whole. No other strip is, and so never one that has a name. Each
  piece is marked as found by its colors, and the report says so of every graded scan with that
  mark. That the mark isn't lost in between, and whether a piece's own names would keep it in one
  strip, are only tested.
- **The corrected file.** Reversing moves each reading whole, with the digits that were read. If the
  strip's numbers were found to count down to 1, its whole lines move, so each number keeps its own
  reading. Otherwise the names and labels stay in place. A scan that's left out, reversed or marked
  as found by its colors gets one comment, for the first of those that holds. Every other line is
  unchanged, including a miscounted strip's, but for `NUMBER_OF_SETS` in a table that loses rows.
  Finding that the numbers count down to 1, the counts that are written, the line ending, the
  encoding, and that the file reads back are only tested.
- **Changes are reported.** For every row that changes, the report names its scan's lines, and says
  that they were reversed or left out. With `--student`, either the report or a line on standard
  error says so. The file is only saved once all of that has been printed. That the right student's
  name is shown with it is only tested.
- **One student's report.** It tells of every scan with that student's label, and all of it is in
  the class's report, word for word. Below the name, each line was written for one of those scans,
  or ends in "no strip found". No NAME finds a strip that has no label. It's only tested that
  `--student` prints this report and not the class's, that the class's tells them nothing more, that
  their lines quote nothing of a classmate's, that standard error has no grades, and that a NAME
  that finds nobody is refused.

Each time that swatch is used, it checks that the output isn't one of the inputs. It's proved that
this check passes before the save, and that no other file is written.

The exit code, and which scales get "no strip found", are only tested.

The tests in src/command/ run the whole command, with a file for each subject. They also cut the
power while saving. One model makes up a whole class, with several tables, shuffled columns, scales
of four lengths, and different ways to mark students and strips. Another lists every way to cut a
short strip. A script runs files of 100,000 rows. No file from a real meter was at hand.

## Limits
- A `STUDENT` line covers only the next table, even in a joined file. So does any other keyword.
- An unquoted `Student #1` at the end of a data row loses its number, which is read as a comment. So
  two students may become one.
- Strips with no `STUDENT` label are all reported together. If two unnamed students share a table
  and a strip name, one's scan may be left out as a repeat of the other's.
- Windows-1252 names such as O’Neil are garbled in the report.
- Scales with the same targets need `SCALE` labels in the measurements, or every strip goes to the
  first of them.
- A `STEP` column doesn't order the grading, and doesn't show a skipped patch.
- A wrong hue, or a step that's too vivid, isn't told.
- Any line that begins `# swatch:` ends a strip, even a comment of your own.
- A row such as "Paper" counts as a patch, and stops its column's names from dividing any strips in
  its table. Those that run together with it are likely to be called a miscount, so remove it first.
- A scan shows no gap if it lacks only its first or last patches, counts evenly, as A1 A3 A5 does,
  or has no patch numbers. Without a `SCALE` label, it may be graded as a similar, shorter scale.
- Colors can't settle every run. Badly painted strips may be taken for one longer scale. Two
  miscounted strips that meet in similar colors, and whose errors cancel, may be cut in the wrong
  place.
- A pass isn't divided again, until the corrected file is read. So two strips that are scanned
  together twice may be graded as one longer scale.

## The fine print
NOTES.md has the rules that must always hold, and smaller ones that aren't given here.

### The files
Both inputs have keyword lines, column names between `BEGIN_DATA_FORMAT` and `END_DATA_FORMAT`, and
a row on each line between `BEGIN_DATA` and `END_DATA`. They need the columns `LAB_L`, `LAB_A` and
`LAB_B`, in any order and among any others. A file may hold several tables, so a class's files can
be joined with `cat`, if each ends with a line break.

A label is a column, or a keyword line for a whole table, such as `STUDENT "Ana Ruiz"`. A `#`
after a space begins a comment. So in either input, a label's keyword line is refused if its value
is unquoted or missing, and its comment is `#` followed at once by a digit. Write
`STUDENT "Student #1"`, with the quotes.

| Label | In the assignment | In the measurements, where each is optional |
|-|-|-|
| `SCALE` | The scale that the row is the next step of | The scale to compare with, in place of the nearest |
| `STUDENT` | | Whose strip it is |
| `STRIP` | | The strip's name |

Patch names such as A1, A2, B1 in `SAMPLE_LOC`, `SAMPLE_NAME` or `SAMPLE_ID` name strips too. A
strip ends with its table, where a label changes, or where the patch numbers start again. To mark
strips by hand, put the line `# swatch: strip` above each, with no indent.

Letters may run along the strips instead, as in A1, B1, C1 or 1A, 1B, 1C. Then the number names the
strip, and the letter is the patch number, with A or a as 1. A table's column is read that way if
each name is one letter and a whole number, some letter is A, and more pairs of neighboring rows
share their number than their letter.

### What it decides
Differences are CIE 1994 color differences. One fit is *clearly better* than another if its average
difference is at most two thirds of the other's, and at least 2 less.

- **Scale.** A strip goes with the nearest scale that has as many steps, if it's within 20 on
  average.
- **Direction.** A strip is reversed only if it then fits clearly better. The report and a comment
  in the corrected file both say so. The readings move and the names stay, unless the strip's
  numbers count down by ones to 1, as in A5 to A1. Those are taken to be its steps, so its whole
  rows move. The numbers are those of the `STEP` column if the table has one, and otherwise the
  patch numbers. So names that count down by design, such as Munsell's N9 to N1, need a `STEP`
  column that counts up.
- **Wrong count.** A strip with too few or too many patches is reported, isn't graded, and stays in
  the file as it was. So is one that has the same numbered name twice in a row, as in A1 A2 A2 A3,
  whatever else its table holds, unless that column only names the strips (see NOTES.md). A1 to A5
  and then A5 to A1 is two scans.
- **Skipped patches.** A strip with no `SCALE` label whose patch numbers go up or down by unequal
  amounts, as in A1 A2 A4 A5, is counted from its lowest number to its highest. If a scale has that
  many steps and is like the strip (within 20), the strip is a miscount of it. Of several, that's
  the most like, and the first on a tie.
- **Repeats.** A scan is left out if the same student has a later one for that scale that's kept,
  and is within 3 at every patch. Strips that differ more are all kept and graded. With no `STUDENT`
  label, the later scan also has to be in the same table, with the same strip name or none on
  either. For this, a strip or pass with no name goes by the one, if any, that it would have with
  the table to itself.
- **Passes.** A strip is divided into passes of equal length if each is a whole scan that the last
  one repeats. Of several ways, the one with the lowest average difference is taken, and the first
  scale's on a tie.
- **Pieces.** A run is divided if there's exactly one way to cut all its rows into two or more
  consecutive pieces. Each has to have at least two patches, be graded whole if it stood alone with
  its own labels and numbers, and have every patch within 20 of its step, in the direction that it's
  graded in. Each piece is then a scan like any other, and the report says of each that's kept that
  it was found by its colors. Each has a comment in the corrected file, which so reads back as the
  same strips. With no way, or several, the run stays whole. If it has at least two more patches
  than the longest scale has steps, the report says how to mark it by hand.
- **One strip or several.** A strip that matches a scale whole is only divided if it then fits
  better, over all its patches. Passes may be better by any amount, but pieces have to be clearly
  better. Otherwise it's graded whole.

### Choosing a student
The NAME after `--student` has to be a whole `STUDENT` label, apart from case and the spaces around
it, so "Ana" doesn't find "Ana Ruiz". If it finds no strip, there's no report, nothing is saved, and
the exit code is 2. The code is 1 only if one of that student's own strips was miscounted or like no
scale. A malformed file is refused, whoever's row is at fault.
