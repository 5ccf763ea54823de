// What patch names say about a strip.
import server/scenarios { CommandResult, read_file, run_command }
import ../samples { gray_rows, numbered }
import ./setup {
  class_table, command, five_and_four, four_step_gray, gray, gray_and_red, labeled, meter_table,
  named, only_five, red, repainted, with_files,
}

test "letters along a strip are its patch numbers" with scenarios {
  ana = named("A1 B1 C1 D1 E1 D2 C2 B2 A2", gray + red.reversed())
  ben = named("1a 1b 1d 1e 2a 2b 2c 2d", gray[..2] + gray[3..] + red)
  scanned = meter_table("SAMPLE_NAME", ana, "Ana") + meter_table("SAMPLE_LOC", ben, "Ben")
  stdout = """
    Ana
      Gray: strip 1 on lines 8-12
        No step is too light, too dark or too dull.
      Red: strip 2 on lines 13-16
        Reversed, as it was scanned backward (average difference 0.00, not 31.04).
        No step is too light, too dark or too dull.
      Four: no strip found

    Ben
      Gray: strip 1 on lines 25-28
        Not graded: it has 4 patches for 5 steps. Scan it again.
      Red: strip 2 on lines 29-32
        No step is too light, too dark or too dull.
      Four: no strip found

    """
  with_files(gray_and_red + [("Four", four_step_gray)], scanned, () => {
    expect run_command(command) == CommandResult { exit_code: 1, stdout }
    expect read_file("fixed")?.contains("A2 45 60 35\nB2 58 44 26\nC2 71 28 16\nD2 85 12 7") == true
  })
}

test "a second column that only names the strip shows no doubled patch" with scenarios {
  first = labeled([("Gray 1", numbered("A", repainted(gray, 3, "62 0 0")))])
  second = labeled([("Gray 2", numbered("A", gray))])
  rows = labeled([("Ana", labeled([("first", first), ("second", second)]))])
  scanned = meter_table("STUDENT STRIP SAMPLE_NAME SAMPLE_LOC", rows)
  stdout = """
    Ana
      Five: strip first on lines 7-11
        One of 2 strips for this scale that differ, so each is kept.
        Step 3 is too light: lightness 62, target 55.
      Five: strip second on lines 12-16
        One of 2 strips for this scale that differ, so each is kept.
        No step is too light, too dark or too dull.

    """
  with_files(only_five, scanned, () => { expect run_command(command) == CommandResult { stdout } })
}

test "beside a Paper row, letters show a doubled patch, and a count that turns is divided"
    with scenarios {
  scanned = class_table([
    ("Ana", gray_rows("1A 20, 1B 37.5, 1B 37.5, 1C 55, 1D 72.5")),
    ("Cy", numbered("A", gray) + numbered("A", repainted(gray, 3, "65 0 0")).reversed()),
    ("Studio", gray_rows("Paper 95")),
  ])
  stdout = """
    Ana
      Five: the strip on lines 7-11
        Not graded: patch 2 was read more than once. Scan it again.

    Cy
      Five: the strip on lines 12-16
        Found by its colors in lines 12-21.
        One of 2 strips for this scale that differ, so each is kept.
        No step is too light, too dark or too dull.
      Five: the strip on lines 17-21
        Reversed, as it was scanned backward (average difference 2.00, not 44.00).
        Found by its colors in lines 12-21.
        One of 2 strips for this scale that differ, so each is kept.
        Step 3 is too light: lightness 65, target 55.

    Studio
      Unknown scale: the strip on line 22
        Not graded: with 1 patch, it looks like no scale. Give it a SCALE label.
      Five: no strip found

    """
  with_files(only_five, scanned, () => {
    expect run_command(command) == CommandResult { exit_code: 1, stdout }
  })
}

test "a strip's letters show a skipped patch, but not beside a Paper row" with scenarios {
  skipping = named("A1 B1 D1 E1", four_step_gray)
  scanned = class_table([("Ana", skipping)])
    + class_table([("Ben", skipping), ("Studio", gray_rows("Paper 95"))])
  stdout = """
    Ana
      Five: strip 1 on lines 7-10
        Not graded: it has 4 patches for 5 steps. Scan it again.
      Four: no strip found

    Ben
      Four: the strip on lines 18-21
        No step is too light, too dark or too dull.
      Five: no strip found

    Studio
      Unknown scale: the strip on line 22
        Not graded: with 1 patch, it looks like no scale. Give it a SCALE label.
      Five: no strip found
      Four: no strip found

    """
  with_files(five_and_four, scanned, () => {
    expect run_command(command) == CommandResult { exit_code: 1, stdout }
  })
}
