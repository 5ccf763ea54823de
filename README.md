# swatch

Compares students' painted color scales, as a color meter measured them, with the assignment. It
turns round strips that were scanned backward, leaves out repeated scans, writes a corrected
measurement file, and tells each student which steps are too light, too dark or too dull.

Build it with `stet release -o out/swatch`, and try it:

    out/swatch examples/assignment.txt examples/measurements.txt --out out/corrected.txt

The report begins:

    Ana
      Gray: strip A on lines 10-14
        Reversed, as it was scanned backward (average difference 2.08, not 38.40).
        Step 3 is too light: lightness 60.80, target 55.
      Red tints: strip B on lines 15-19
        Step 2 is too dark: lightness 50.70, target 55.
        Step 2 is too dull: chroma 45.87, target 55.57.

`--lightness UNITS` (3) and `--chroma UNITS` (5) set how far off a step may be. The exit code is 0,
or 1 if a strip was miscounted or like no scale, though the report and the file are still written.
It's 2 for a wrong option, a malformed file, or output that couldn't be written.

## The files
Both inputs are CGATS text, as in examples/: keyword lines, column names between
`BEGIN_DATA_FORMAT` and `END_DATA_FORMAT`, and a row on each line between `BEGIN_DATA` and
`END_DATA`. They need the columns `LAB_L`, `LAB_A` and `LAB_B`, in any order and among any others.
A file may hold several tables, so a class's files can be joined with `cat`.

A label is a column, or a keyword line for a whole table, such as `STUDENT "Ana Ruiz"`.

| Label | In the assignment | In the measurements, where each is optional |
|-|-|-|
| `SCALE` | The scale that the row is the next step of | The scale to compare with, in place of the nearest |
| `STUDENT` | | Whose strip it is |
| `STRIP` | | The strip's name |

Patch names such as A1, A2, B1 in `SAMPLE_LOC`, `SAMPLE_NAME` or `SAMPLE_ID` name strips too. A
strip ends with its table, where a label changes, or where the patch numbers start again.

## What it decides
Differences are CIE 1994 color differences, in which 1 is barely visible.

- **Scale.** A strip goes with the nearest scale that has as many steps, if it's within 20 on average.
- **Direction.** It's reversed only if the average difference is then at most two thirds of what it
  was, and at least 2 less. The report and a comment in the corrected file both say so.
- **Repeats.** A scan is left out if the same student has a later one for that scale that's kept,
  and is within 3 at every patch. Strips that differ more are all kept and graded.
- **Wrong count.** A strip with too few or too many patches is reported, isn't graded, and stays in
  the file as it was.

## What's proved, and what's tested
Proved, for every input, of the functions that decide. They take the color difference formula and
its average as given.
- A strip is only matched to a scale that has exactly one step for each patch.
- A strip is only marked as reversed if that's clearly better, by the rule above, than taking it as
  scanned for any scale that it could be matched to.
- The cells of a reversed row are copies of the text of that row's cells or its opposite's.
- A scan is only marked as a repeat under the rule above.
- A step is marked too light, too dark or too dull exactly when it's past the tolerance.
- The corrected file is only saved after the report has been printed.

Checked on every run: the output isn't one of the inputs.

Only tested: reading the files into the strips and readings that those functions are given, the
color difference formula, that the right scale and every backward strip and repeat are found, and
that the report and the corrected file show what was marked, with the meter's digits. The tests
include a model of a whole class, power cuts while saving, and a file of 100,000 rows. No file from
a real meter was at hand.
