# Notes
README.md explains the words "pass", "run" and "piece".

## Rules that must always hold
1. My strip is reversed only when that fits clearly better.
2. I'm told if my strip was reversed, if my scan was left out, or if I'm graded on a strip that was
   found by its colors.
3. Every measured value in the corrected file has the digits that the meter wrote.
4. A strip with the wrong number of patches is never stretched, trimmed or graded. Nor is one whose
   names show a doubled patch, whatever my classmates' rows are named.
5. A scan is left out only when a later scan of mine, with nearly the same readings, is kept. With
   no STUDENT label, that's never a scan in another table, under another strip name, or whose patch
   names put it in another strip.
6. I'm told that a step is too light, too dark or too dull exactly when it is.
7. The meter's file and the assignment are never overwritten.
8. Where a strip's or a pass's numbers count down by ones to 1, each number keeps its own reading.
9. Only a run is divided by color, so a strip that has a name never is. A run is divided exactly
   when there's just one way to make whole strips of all its rows, and that fits clearly better than
   any scale that it matches whole. No row is dropped, shared or made up to get there.
10. My own report tells me all that the class's report would, in the same words, and never shows how
    a classmate's steps were graded.

## Other rules

### Reading the files
- A file is refused whole if it's cut short, has no rows, or contradicts its own declared counts.
- Each line is UTF-8, or else Latin-1.
- A number may have a decimal comma or an exponent, has to be from -1000 to 1000, and is compared to
  six places.
- Names of students, scales, strips, columns and keywords are compared without regard to case.
- A value that's only partly in quotes counts as unquoted, so `STUDENT "Ana" Ruiz #2` is refused.

### Patch names
- A strip's rows have to be together, in the order that they were scanned. Their numbers may count
  up or down, and don't decide which way the strip is graded.
- Where letters run along the strips, a name is one of A to Z and some digits, with nothing between
  them. A01 and B1 are both in strip 1.
- A scan's first or last patch number that comes twice in a row begins another scan. So A1 to A5 and
  then A5 again is a whole strip, which is graded, and a stray patch, which is reported.
- Where the count turns round, as at the 1 in 3 1 2 3 4, that patch stays with the earlier scan,
  unless the later one would be more complete and counts evenly from it.
- A second column that only names the strip, as "Gray 1" does beside A1 to A5, shows no doubled
  patch. A column counts as that if the strip goes by another, and its names are of one kind and
  each come at least twice in a row.
- If one name in a table's column is empty or isn't like the others, as "Paper" isn't, none of that
  column's names divide or name strips, so its rows may be divided by color. For a strip in such a
  table that's marked off in another way:
  - It still has its own patch numbers, but its letters don't count as those. So A1 B1 D1 E1 shows
    no skipped patch.
  - If it has a numbered name twice in a row, it's never graded whole. It may still be divided
    there, into passes or pieces, unless the count goes on the same way after it. If it stays whole,
    it's told that the patch was read again. For this, its letters are patch numbers if they would
    be in a table of its own.

### Matching and dividing
- A strip that's as long as one scale, but 5 units more like a scale of another length, is reported
  as a miscount of that one. A SCALE label overrides this, and the limit of 20.
- A pass or a piece goes by its own rows' numbers, whatever the other rows are named. Its letters
  are patch numbers if they would be in a table of its own, or if they are in the whole table.
- A strip isn't divided into passes if the whole of it, or any pass, is a miscount for skipped
  patches.
- A strip that could be passes is never divided by color, even if it's then graded whole.
- A piece's own names have to be those of one scan of one strip, with no patch read twice.

### Repeats
- Repeats are compared in the direction that each scan is graded in. So a strip that's scanned both
  ways, and is too flat for either scan to be reversed, may be kept and graded twice.
- If a strip with no name would be several strips in a table of its own, as A1 A2 B1 would, it goes
  by all their names for repeats. A STRIP label outranks patch names there, as it does everywhere.

### The report
- A strip that fits more than 1 unit better backward, but not clearly better, is graded as scanned,
  with a warning.
- Where several strips are graded for one scale, the report says that a named student's "differ",
  and that unnamed ones "may be different work".
- An unnamed miscount says "Another scan of this scale was graded" only if that scan is in the same
  table, with the same strip name or none on either, as for repeats. Otherwise it says "Scan it
  again".
- A long run that stays whole gets the advice on "# swatch: strip" even if it's like no scale, or
  its SCALE label names none. "Long" goes by the assignment's longest scale, whatever the label.
- A scale that a student has no strip for is reported, and doesn't change the exit code.
- A chroma is shown to the nearest hundredth. An exact tie goes the way of its nearest binary float,
  so 20.305 is shown as 20.30, and 20.125 as 20.13.
- `--student "Unnamed student"` finds only the strips whose STUDENT label has those very words.

### The corrected file
- Reversing moves a row's whole reading, with its comment and any unknown columns. SAMPLE_ID,
  SAMPLE_NAME, SAMPLE_LOC, STUDENT, SCALE, STRIP, STEP, RGB_* and CMYK_* stay in place. Where whole
  rows move instead, each line keeps its spacing too.
- A STEP column counts down only if each of the strip's cells is a plain number, such as 5 or 5.0.
  If one isn't, the patch numbers aren't used in its place.
- A NUMBER_OF_SETS line that's corrected keeps its comment.
- The file has one kind of line ending, and no byte order mark. It has the encoding that the
  measurements had, or is UTF-8 if they had both.
- When it's read again, the numbers of a strip that was reversed, or found by its colors, don't run
  on past the rows that its comment counts.
