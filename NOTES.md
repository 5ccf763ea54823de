# Notes

## Open questions
- **Is a second column that gives a whole strip one name, such as "Gray 1", a doubled patch?** A
  strip with the same numbered name twice in a row is never to be graded. But with A1 to A5 in
  `SAMPLE_LOC`, such a `SAMPLE_NAME` shows no patch read twice, so the strip is graded. A column is
  let off only if the strip goes by another, and its names are of one kind and each come at least
  twice in a row.
- **Should a pass be divided again?** High, Low, High, Low, numbered 1 to 20, is two passes that
  each match a ten-step gray. The last is graded as that, though alone it would be found to be two
  strips.

## Rules that must always hold
1. My strip is reversed only when that fits clearly better.
2. If my strip was reversed or a scan was left out, I'm told.
3. Every measured value in the corrected file has the digits that the meter wrote.
4. A strip with the wrong number of patches is never stretched or trimmed to fit, and isn't graded.
5. A scan is left out only when a later scan of mine, with nearly the same readings, is kept.
6. I'm told that a step is too light, too dark or too dull exactly when it is.
7. The meter's file and the assignment are never overwritten.
8. A scan with no STUDENT label is never left out for a scan in another table, under another strip
   name, or whose patch names put it in another strip.
9. Where a strip's or a pass's numbers count down by ones to 1, each number keeps its own reading,
   digit for digit.
10. A run is divided by color exactly when there's just one way to make whole strips of all its
    rows, and that fits clearly better than any scale that it matches whole. No row is dropped,
    shared or made up to get there.
11. A strip that has a name is never divided by color.
12. If I'm graded on a strip that was found by its colors, I'm told.
13. In my own report, I'm told all that the class's report would tell me, in the same words.
14. My own report never shows how a classmate's steps were graded.
15. A strip whose names show a doubled patch is never graded, whatever my classmates' rows are
    named.

## Other rules
- Names of students, scales, strips, columns and keywords are compared without regard to case.
- A keyword covers only its own table.
- A value that's only partly in quotes counts as unquoted, so `STUDENT "Ana" Ruiz #2` is refused.
- Where letters run along the strips, a name is one of A to Z and some digits, with nothing between
  them. A01 and B1 are both in strip 1. That's decided for a table's whole column, and not by strip.
  So a "Paper" row stops letters from being patch numbers, and beside it, a strip A1 B1 D1 E1 that's
  marked off in another way shows no skipped patch.
- If one name in a table's column is empty or isn't like the others, as "Paper" isn't, none of that
  column's names divide or name strips, so its rows may be divided by color. No such row is set
  aside, since "Black" may be a real step. A strip that's marked off in another way still has its
  own patch numbers.
- A scan's first or last patch number that comes twice in a row begins another scan. So A1 to A5 and
  then A5 again is a whole strip, which is graded, and a stray patch, which is reported.
- Where names divide nothing, as beside a "Paper" row, rows with a numbered name twice in a row are
  never graded whole. They may still be divided there, into passes or by color, unless the count
  goes on the same way after it. If they stay whole, they're told that the patch was read again.
  Letters are patch numbers for this if they would be in a table of those rows alone.
- A strip's rows have to be together, in the order that they were scanned. Their numbers may count
  up or down, and don't decide which way the strip is graded.
- Where the count turns round, as at the 1 in 3 1 2 3 4, that patch stays with the earlier scan,
  unless the later one would be more complete and counts evenly from it.
- A strip isn't divided into passes if the whole of it, or any pass, is a miscount for skipped
  patches.
- A strip that could be passes is never divided by color, even if it's then graded whole.
- A pass goes by its own rows' numbers, whatever the other rows are named. Its letters are patch
  numbers if they would be in a table of its own, or if they are in the whole table.
- A piece of a run is judged as if its rows were all that the table had. So even beside a "Paper"
  row, its own names have to be those of one scan of one strip, with no patch read twice.
- A long run that stays whole gets the advice on "# swatch: strip" even if it's like no scale, or
  its SCALE label names none. "Long" goes by the assignment's longest scale, whatever the label.
- An unnamed miscount says "Another scan of this scale was graded" only if that scan is in the same
  table, with the same strip name or none on either, as for repeats. Otherwise it says "Scan it
  again".
- If a strip with no name would be several strips in a table of its own, as A1 A2 B1 would, it goes
  by all their names for repeats. A STRIP label outranks patch names there, as it does everywhere.
- Only patch numbers show skipped patches. A STEP column doesn't.
- A strip that's as long as one scale, but 5 units more like a scale of another length, is reported
  as a miscount of that one. A SCALE label overrides this, and the limit of 20.
- Repeats are compared in the direction that each scan is graded in. So a strip that's scanned both
  ways, and is too flat for either scan to be reversed, may be kept and graded twice.
- A strip that fits more than 1 unit better backward, but not clearly better, is graded as scanned,
  with a warning.
- Where several strips are graded for one scale, the report says that a named student's "differ",
  and that unnamed ones "may be different work".
- A wrong hue, or a step that's too vivid, isn't told.
- A scale that a student has no strip for is reported, and doesn't change the exit code.
- Reversing moves a row's whole reading, with its comment and any unknown columns. SAMPLE_ID,
  SAMPLE_NAME, SAMPLE_LOC, STUDENT, SCALE, STRIP, STEP, RGB_* and CMYK_* stay in place. Where whole
  rows move instead, each line keeps its spacing too.
- A STEP column counts down only if each of the strip's cells is a plain number, such as 5 or 5.0.
  If one isn't, the patch numbers aren't used in its place.
- The corrected file keeps every other line, and corrects NUMBER_OF_SETS, keeping its comment. It
  has one kind of line ending, and no byte order mark. Its `# swatch:` comments divide strips when
  it's read again, and the numbers of a strip that was reversed, or found by its colors, don't run
  on past the rows that its comment counts.
- Each line is UTF-8, or else Latin-1. The corrected file has the encoding that the measurements
  had, or is UTF-8 if they had both.
- A number may have a decimal comma or an exponent, has to be from -1000 to 1000, and is compared to
  six places.
- A chroma is shown to the nearest hundredth. An exact tie goes the way of its nearest binary float,
  so 20.305 is shown as 20.30, and 20.125 as 20.13.
- A file is refused whole if it's cut short, has no rows, or contradicts its own declared counts.
- `--student "Unnamed student"` finds only the strips whose STUDENT label has those very words.
- If the report can't be printed in full, as when a pipe closes early, no file is saved. The same
  goes for the lines on classmates' corrections.
