# Reviews
Each tells of the program at the commit that it names. The three bugs below have since been mended.

## 2027-01-08, at cb1d9f1
One bug was found. The assignment below is examples/assignment.txt unless another is given, and a
reading that's one number is a gray of that lightness.

### Bug: a classmate's row lets a strip that read a patch twice be graded
Run `swatch examples/assignment.txt m.txt --out o.txt --student Ana`, with this m.txt:

    BEGIN_DATA_FORMAT
    STUDENT SAMPLE_NAME LAB_L LAB_A LAB_B
    END_DATA_FORMAT
    BEGIN_DATA
    Ben Paper 95 0 2
    Ana A1 20 0 0
    Ana A2 37.5 0 0
    Ana A2 37.5 0 0
    Ana A3 55 0 0
    Ana A4 72.5 0 0
    END_DATA

**The right answer** is "Not graded: patch 2 was read more than once. Scan it again.", with exit
code 1, which is what Ana gets without Ben's row. She scanned four patches for five steps, and
SPEC.md says that such a strip is never stretched to fit. README.md says that one that read a patch
twice isn't graded, and stays in the file as it was. NOTES.md says that beside a "Paper" row, "a
strip that's marked off in another way still has its own patch numbers".

**The program** grades it, with exit code 0 and no warning, and faults three perfect readings:

    Ana
      Gray: the strip on lines 6-10
        Step 3 is too dark: lightness 37.5, target 55.
        Step 4 is too dark: lightness 55, target 72.5.
        Step 5 is too dark: lightness 72.5, target 90.
      Red tints: no strip found

- If her readings are 90, 72.5, 72.5, 55, 37.5, the strip is also reversed in the corrected file,
  where the two A2 rows then have 55 and 72.5.
- It doesn't need a stray row, or `--student`. If Ben has a good gray strip named 1 to 5, or Black,
  A2, A3, A4, White, Ana is graded the same way, and the class's report exits with 0.

### For the owner to decide
Each was seen, and could hurt a user, but follows the written rules or isn't covered by them. The
exit code is 0 unless another is given.

**Work that goes to the wrong student**
- Ana's file is cut short just after its line `STUDENT Ana`. Alone it's refused. Joined by `cat` to
  a classmate's unlabeled file, it makes that work Ana's. `--student Ana` then shows the classmate's
  grades, and her own earlier scan may be left out as a repeat. A `STUDENT` line below `END_DATA`
  labels the next file's work too.
- `STUDENT Student #1` and `STUDENT Student #2`, without quotes, are one student, since # begins a
  comment. The first one's scan was left out as a repeat of the second's. Weiß and Weiss are one
  student too, and each is shown the other's grades.
- Two unnamed students' strips A in one table: the first is left out, as README.md warns.

**Work that `--student` misses**
- If Ana's file has two tables, and `STUDENT Ana` only at its top, her own report says "no strip
  found" for the second table's scale. Nothing says that the file has unlabeled strips.
- O’Neil, in a Windows-1252 file, is printed as O�Neil, and `--student "O’Neil"` finds nobody (exit
  code 2). Šimon is garbled too. José works.

**Wrong grades, with no warning**
- A `STEP` column doesn't affect grading. Perfect readings of steps 1 2 2 3 4 get three faults, and
  of steps 1 3 2 4 5 get two. If the assignment lists `STEP` 5 to 1, a right strip is reversed, and
  a fault in its step 1 is told as one in step 5.
- A1 to A4 and then a "Paper" row of 95 are graded as a whole gray: "Step 5 is too light".
- Beside a classmate's "Paper" row, the two broken scans A1 A2 and A1 A2 A3 are graded as one strip.
- A1 A2 A4 A5 A6, which skips a patch and runs on to the paper, is graded, with three faults.
- With grays of five steps and of four, A2 to A5 of a perfect five is graded as the four, with three
  faults, as README.md warns.
- A very dull red (35 6 3, 48 5 2, 62 4 2, 75 3 1, 87 2 1) is graded as a second gray. The student
  is told "Red tints: no strip found", and never "too dull".
- Blue-greens that are the reds with a and b negated, labeled `SCALE "Red tints"`, get "No step is
  too light, too dark or too dull."

**Other**
- Munsell-style names N5 to N1 on a backward scan keep the wrong readings, as README.md warns.
- Two good strips named "Sample 1" to "Sample 10" are one strip named Sample. It's told "Scan it
  again", which won't help, and not how to mark strips (exit code 1).
- `--student Ana --out ana.txt > ana.txt` leaves the whole class's measurements in ana.txt. The
  report is lost.

### Tried, with nothing wrong
- 4,000 random files, with five ways of naming patches, and reversed, repeated, doubled, skipped and
  broken scans. None crashed. Each corrected file kept its digits, and read back unchanged with the
  same grades. `--student` gave that student's part of the class's report, the same file, the right
  exit code, and as many notices as there were other changes.
- Names that differ in case, spaces or accents, an empty NAME, and odd numbers such as nan, 1e400
  and 20,5.
- The example cut short at every byte, joined to itself, and piped from the program into itself.
- `--out` as an input, also by a link, a hard link and standard input. Closed and full output
  streams.
- 1,000,000 rows took 3.5 s. 100,000 rows as one run, as one repeated name, or in 20,000 tables each
  took under a second.

## 2027-01-08, at 8286496
A second review, of what the first didn't try. It found two more bugs. The assignment and the
readings are given as above, and each case exits with 0 unless another code is given.

### Bug: a five-step strip that's scanned twice is graded as a ten-step scale
The assignment has two grays: Five is 20, 37.5, 55, 72.5, 90, and Ten is 20, 27.8, 35.6, 43.3, 51.1,
58.9, 66.7, 74.4, 82.2, 90. Ana scans a perfect Five twice, and the meter numbers straight through:

    BEGIN_DATA_FORMAT
    STUDENT SAMPLE_ID LAB_L LAB_A LAB_B
    END_DATA_FORMAT
    BEGIN_DATA
    Ana 1 20 0 0
    Ana 2 37.5 0 0
    Ana 3 55 0 0
    Ana 4 72.5 0 0
    Ana 5 90 0 0
    Ana 6 20 0 0
    Ana 7 37.5 0 0
    Ana 8 55 0 0
    Ana 9 72.5 0 0
    Ana 10 90 0 0
    END_DATA

**The right answer** is that lines 5-9 are left out as a repeat, and that lines 10-14 are a Five
with no faults. That's what she gets if the assignment has no Ten. SPEC.md says that repeated scans
are recognized, and these two are the same to the digit and fit Five exactly. NOTES.md does say that
a run is only divided into passes if it matches no scale whole, so that rule is at fault too.

**The program** tells her of eight faults in a scale that she didn't scan, with no warning:

    Ana
      Ten: the strip on lines 5-14
        Step 2 is too light: lightness 37.5, target 27.8.
        ...
        Step 5 is too light: lightness 90, target 51.1.
        Step 6 is too dark: lightness 20, target 58.9.
        ...
      Five: no strip found

- If both scans are backward, all ten rows are reversed as one strip.
- With the example's red tints, and the same ramp in ten steps, she's told of twelve faults.
- Two different strips fare the same. With Ten, a Low of 20 to 50 and a High of 60 to 90, a perfect
  High and then a perfect Low are "Reversed, as it was scanned backward", with eight faults. In the
  corrected file, rows 1 to 10 then run from 50 down to 20, and from 90 down to 60.

### Bug: a repeated pass named A5 to A1 gets the wrong readings
One name is empty in Ana's first scan, and she scans the strip again:

    BEGIN_DATA_FORMAT
    STUDENT SAMPLE_NAME LAB_L LAB_A LAB_B
    END_DATA_FORMAT
    BEGIN_DATA
    Ana "" 90 0 0
    Ana A4 72.5 0 0
    Ana A3 55 0 0
    Ana A2 37.5 0 0
    Ana A1 20 0 0
    Ana A5 90 0 0
    Ana A4 72.5 0 0
    Ana A3 55 0 0
    Ana A2 37.5 0 0
    Ana A1 20 0 0
    END_DATA

**The right answer** is a corrected file with A1 20 up to A5 90, as the second scan gives alone.
Rule 9 in NOTES.md says that where a strip's numbers count down by ones to 1, each keeps its own
reading. NOTES.md also says that "a pass goes by its own rows' numbers".

**The program** leaves out the first scan, and saves A5 20, A4 37.5, A3 55, A2 72.5, A1 90. The
report says that no step is off, so the file contradicts it.

- The same happens if the first scan is forward, and named 1 to 5, or Black, A2, A3, A4, White.
- A pass's skipped patch is missed too. With grays of five steps and of four, a perfect five named
  `"" A2 A4 A5` and then `A1 A2 A4 A5` is graded as the four, with two faults. With A1 in place of
  the empty name, both scans are rightly miscounts.

### For the owner to decide
Each was seen, and could hurt a user, but follows the written rules or isn't covered by them.

**Work that's left out as a repeat, though it isn't one**
- Two unnamed students' similar grays are A1 to A5 and B1 to B5. If a third strip in the table is
  named 1 to 5, A is left out for B, which rule 8 seems to forbid. A "Paper" row does the same, even
  with `# swatch: strip` above each strip (exit code 1).
- A file with tabs between its cells has the names Ana Ruiz and Ana Lopez without quotes, and an
  empty `STRIP` column. They become one student, Ana, and Ruiz's strip is left out for Lopez's.
- A title line such as `Student gray scales, section 2` is a `STUDENT` label for the whole table.
  Unnamed strip A is then left out for strip B.
- "Within 3" allows a vivid color to lose 10 of chroma. Ana's perfect red strip A is left out for
  her strip B (45 51 30, 55 41 24, 65 30.5 18, 75 24 14, 85 12 7), which is too dull at three steps.
- If two scales have the same targets, such as a gray in acrylic and one in gouache, a careful
  student's strip A is left out for strip B, and the second scale gets "no strip found".

**Strips that are cut in the wrong place**
- With grays of five steps and of six, two perfect scans numbered 1 to 5 and 6 to 1 are cut after
  the 6. Each is graded as the other scale, with four faults, and five of the rows are reversed.
- A perfect nine-step gray that runs on to the paper is numbered 1 to 10. If the assignment also has
  its dark half and its light half as five-step scales, it's graded as those, with five faults.
- If each row of a strip has the same name that ends in a number, such as "Gray 1", each is a strip
  of one patch, even with a `STRIP` label and a `SAMPLE_ID` that counts (exit code 1).
- A user's own comment, `# swatch: a bit smudged`, ends a strip (exit code 1).

**Other**
- A backward scan that's rightly named A4 to A0 is saved as A4 20 up to A0 90.
- A comment on a line of its own stays put when the readings around it are reversed, so
  `# next patch is smudged` ends up above another reading.
- `--student Ana --student Ben` prints only Ben's report.
- An earlier ticket asked that a run of 100,000 rows take only seconds. With ten-step scales round
  the hue circle, it takes 1.4 s for 3 scales, 7.5 s for 12 and 27 s for 24. With 24 of eleven steps
  and noisy readings, it took 52 s. A run of 5,760 rows, a class's worth of 24 scales, takes 1.6 s.

### Tried, with nothing wrong
- 6,000 files of whole scans with a known answer, some reversed or repeated, for eight assignments
  and five ways of naming patches. 5,880 were matched, reversed and left out rightly. The other 120
  were all numbered without strip names, where one scale was twice as long as another or one step
  longer: 27 were wrong with exit code 0, and 93 were refused with exit code 1.
- Huge and malformed tolerances, a NAME of two words without quotes, and `--out` as a folder, in a
  missing folder, or as /dev/null.
- 10,000 rows with 401 spectral columns, a scale of 256 steps scanned 100 times in one run, and
  200,000 rows numbered 1 2 1 2. Each took under 3 s.
