# Reviews

## 2027-01-08, at cb1d9f1
One bug was found. The assignment below is examples/assignment.txt unless another is given, and a
reading that's one number is a gray of that lightness.

### Bug: a classmate's row lets a strip that read a patch twice be graded
Run `swatch examples/assignment.txt m.txt --out o.txt --student Ana`, with this m.txt:

    BEGIN_DATA_FORMAT
    STUDENT SAMPLE_NAME LAB_L LAB_A LAB_B
    END_DATA_FORMAT
    BEGIN_DATA
    Ben Paper 95 0 2
    Ana A1 20 0 0
    Ana A2 37.5 0 0
    Ana A2 37.5 0 0
    Ana A3 55 0 0
    Ana A4 72.5 0 0
    END_DATA

**The right answer** is "Not graded: patch 2 was read more than once. Scan it again.", with exit
code 1, which is what Ana gets without Ben's row. She scanned four patches for five steps, and
SPEC.md says that such a strip is never stretched to fit. README.md says that one that read a patch
twice isn't graded, and stays in the file as it was. NOTES.md says that beside a "Paper" row, "a
strip that's marked off in another way still has its own patch numbers".

**The program** grades it, with exit code 0 and no warning, and faults three perfect readings:

    Ana
      Gray: the strip on lines 6-10
        Step 3 is too dark: lightness 37.5, target 55.
        Step 4 is too dark: lightness 55, target 72.5.
        Step 5 is too dark: lightness 72.5, target 90.
      Red tints: no strip found

- If her readings are 90, 72.5, 72.5, 55, 37.5, the strip is also reversed in the corrected file,
  where the two A2 rows then have 55 and 72.5.
- It doesn't need a stray row, or `--student`. If Ben has a good gray strip named 1 to 5, or Black,
  A2, A3, A4, White, Ana is graded the same way, and the class's report exits with 0.

### For the owner to decide
Each was seen, and could hurt a user, but follows the written rules or isn't covered by them. The
exit code is 0 unless another is given.

**Work that goes to the wrong student**
- Ana's file is cut short just after its line `STUDENT Ana`. Alone it's refused. Joined by `cat` to
  a classmate's unlabeled file, it makes that work Ana's. `--student Ana` then shows the classmate's
  grades, and her own earlier scan may be left out as a repeat. A `STUDENT` line below `END_DATA`
  labels the next file's work too.
- `STUDENT Student #1` and `STUDENT Student #2`, without quotes, are one student, since # begins a
  comment. The first one's scan was left out as a repeat of the second's. Weiß and Weiss are one
  student too, and each is shown the other's grades.
- Two unnamed students' strips A in one table: the first is left out, as README.md warns.

**Work that `--student` misses**
- If Ana's file has two tables, and `STUDENT Ana` only at its top, her own report says "no strip
  found" for the second table's scale. Nothing says that the file has unlabeled strips.
- O’Neil, in a Windows-1252 file, is printed as O�Neil, and `--student "O’Neil"` finds nobody (exit
  code 2). Šimon is garbled too. José works.

**Wrong grades, with no warning**
- A `STEP` column doesn't affect grading. Perfect readings of steps 1 2 2 3 4 get three faults, and
  of steps 1 3 2 4 5 get two. If the assignment lists `STEP` 5 to 1, a right strip is reversed, and
  a fault in its step 1 is told as one in step 5.
- A1 to A4 and then a "Paper" row of 95 are graded as a whole gray: "Step 5 is too light".
- Beside a classmate's "Paper" row, the two broken scans A1 A2 and A1 A2 A3 are graded as one strip.
- A1 A2 A4 A5 A6, which skips a patch and runs on to the paper, is graded, with three faults.
- With grays of five steps and of four, A2 to A5 of a perfect five is graded as the four, with three
  faults, as README.md warns.
- A very dull red (35 6 3, 48 5 2, 62 4 2, 75 3 1, 87 2 1) is graded as a second gray. The student
  is told "Red tints: no strip found", and never "too dull".
- Blue-greens that are the reds with a and b negated, labeled `SCALE "Red tints"`, get "No step is
  too light, too dark or too dull."

**Other**
- Munsell-style names N5 to N1 on a backward scan keep the wrong readings, as README.md warns.
- Two good strips named "Sample 1" to "Sample 10" are one strip named Sample. It's told "Scan it
  again", which won't help, and not how to mark strips (exit code 1).
- `--student Ana --out ana.txt > ana.txt` leaves the whole class's measurements in ana.txt. The
  report is lost.

### Tried, with nothing wrong
- 4,000 random files, with five ways of naming patches, and reversed, repeated, doubled, skipped and
  broken scans. None crashed. Each corrected file kept its digits, and read back unchanged with the
  same grades. `--student` gave that student's part of the class's report, the same file, the right
  exit code, and as many notices as there were other changes.
- Names that differ in case, spaces or accents, an empty NAME, and odd numbers such as nan, 1e400
  and 20,5.
- The example cut short at every byte, joined to itself, and piped from the program into itself.
- `--out` as an input, also by a link, a hard link and standard input. Closed and full output
  streams.
- 1,000,000 rows took 3.5 s. 100,000 rows as one run, as one repeated name, or in 20,000 tables each
  took under a second.
