// Strips that aren't graded, as they're miscounted, doubled or skipped a patch, or fit no scale.
import server/scenarios { CommandResult, read_file, run_command, write_file }
import ../samples { gray_rows, numbered, table_text, with_marks }
import ./setup {
  assignment_of, class_table, command, five_and_four, five_step_scales, gray, labeled, lighter_gray,
  measured, meter_table, named, only_five, three_step_scales, with_files,
}

test "a strip that can't be graded is reported, and the exit code is 1" with scenarios {
  rows = `A1 "" 20 0 0` + "\n" + `A2 "" 80 0 0` + "\n" + `B1 "" 50 -60 60` + "\nC1 Blue 50 0 0"
  stdout = """
    Unnamed student
      Gray: strip A on lines 3-4
        Not graded: it has 2 patches for 3 steps. Scan it again.
      Unknown scale: strip B on line 5
        Not graded: with 1 patch, it looks like no scale. Give it a SCALE label.
      Unknown scale: strip C on line 6
        Not graded: the assignment has no scale named Blue.
      Red: no strip found

    """
  with_files(three_step_scales, table_text("SAMPLE_ID SCALE LAB_L LAB_A LAB_B", rows), () => {
    expect run_command(command) == CommandResult { exit_code: 1, stdout }
  })
}

test "a scan that read a patch twice isn't cut down to fit a shorter scale" with scenarios {
  finer = assignment_of([("Fine", gray_rows("20, 40, 60, 80"))])
  scanned = measured("Ana A1 80 0 0\nAna A2 58 0 0\nAna A3 35 0 0\nAna A3 35 0 0\nAna A4 20 0 0")
  stdout = """
    Ana
      Fine: strip A on lines 3-7
        Not graded: patch 3 was read more than once. Scan it again.
      Gray: no strip found
      Red: no strip found

    """
  with_files(three_step_scales, scanned, () => {
    write_file("targets", assignment_of(three_step_scales) + finer)
    expect run_command(command) == CommandResult { exit_code: 1, stdout }
    expect read_file("fixed") == scanned
  })
}

test "a scan that read a patch twice is told so, even if it's like no scale" with scenarios {
  scanned = measured("Ana 1 50 -60 60\nAna 2 60 -60 60\nAna 2 60 -60 60\nAna 3 70 -60 60")
  with_files(three_step_scales, scanned, () => {
    expect run_command(command).stdout.lines()[1..3] == [
      "  Unknown scale: the strip on lines 3-6",
      "    Not graded: patch 2 was read more than once. Scan it again.",
    ]
  })
}

test "a doubled patch isn't graded beside a classmate's unlike names" with scenarios {
  scanned = class_table([
    ("Ben", named(each("1 2 3 4 5", "Paper 2 3 4 5"), gray)),
    ("Ana", gray_rows("A1 20, A2 37.5, A2 37.5, A3 55, A4 72.5")),
    ("Cy", numbered("A", gray)),
    ("Cy", gray_rows("A5 90, A4 72.5, A3 55, A2 37.5, A1 20")),
  ])
  stdout = """
    Ben
      Gray: the strip on lines 7-11
        No step is too light, too dark or too dull.
      Red: no strip found

    Ana
      Gray: the strip on lines 12-16
        Not graded: patch 2 was read more than once. Scan it again.
      Red: no strip found

    Cy
      Gray: the strip on lines 17-21
        Left out, as it was repeated by the strip on lines 22-26.
      Gray: the strip on lines 22-26
        Reversed, as it was scanned backward (average difference 0.00, not 38.86).
        No step is too light, too dark or too dull.
      Red: no strip found

    """
  with_files(five_step_scales, scanned, () => {
    expect run_command(command) == CommandResult { exit_code: 1, stdout }
  })
}

test "a strip that skipped a patch isn't graded as a shorter scale" with scenarios {
  scanned = meter_table("SAMPLE_NAME", gray_rows("A1 20, A2 37.5, A4 72.5, A5 90"), "Ana")
  stdout = """
    Ana
      Five: strip A on lines 8-11
        Not graded: it has 4 patches for 5 steps. Scan it again.
      Four: no strip found

    """
  with_files(five_and_four, scanned, () => {
    expect run_command(command) == CommandResult { exit_code: 1, stdout }
    expect read_file("fixed") == scanned
  })
}

test "a gap is no miscount if it's even, under a SCALE label, or fits no scale" with scenarios {
  nine = List.filled_by(9, step => "{10 + 10 * step} 0 0")
  even = `"" N1 20, "" N3 37.5, "" N5 55, "" N7 72.5, "" N9 90`
  under_label = `"Four" B1 20, "Four" B2 43, "Four" B4 67, "Four" B5 90`
  over_six = `"" A1 20, "" A2 37.5, "" A4 55, "" A5 72.5, "" A6 90`
  scanned = meter_table("SCALE SAMPLE_NAME", gray_rows("{even}, {under_label}"), "Ana")
    + meter_table("SCALE SAMPLE_NAME", gray_rows(over_six), "Ben")
  stdout = """
    Ana
      Five: strip N on lines 8-12
        No step is too light, too dark or too dull.
      Four: strip B on lines 13-16
        No step is too light, too dark or too dull.
      Nine: no strip found

    Ben
      Five: strip A on lines 25-29
        No step is too light, too dark or too dull.
      Four: no strip found
      Nine: no strip found

    """
  with_files(five_and_four + [("Nine", nine)], scanned, () => {
    expect run_command(command) == CommandResult { stdout }
  })
}

test "only a named student's miscount is excused by a scan in another table" with scenarios {
  (student, advice) =
    each(("Ana", "Another scan of this scale was graded."), ("", "Scan it again."))
  miscount = each("A1 20, A2 37.5, A3 55, A4 72.5", "A1 20, A2 37.5, A2 37.5, A3 55, A4 72.5")
  scanned = meter_table("SAMPLE_NAME", gray_rows(miscount), student)
    + meter_table("SAMPLE_NAME", numbered("B", gray), student)
  with_files(only_five, scanned, () => {
    expect run_command(command).stdout.lines()[2].ends_with(advice)
  })
}

test "an unnamed miscount isn't excused by a scan that may be a classmate's" with scenarios {
  short = numbered("A", gray[..4])
  scanned = meter_table("SAMPLE_NAME", short + numbered("A", gray) + numbered("B", gray[..4]))
    + meter_table("SAMPLE_NAME", short)
  stdout = """
    Unnamed student
      Gray: strip A on lines 7-10
        Not graded: it has 4 patches for 5 steps. Another scan of this scale was graded.
      Gray: strip A on lines 11-15
        No step is too light, too dark or too dull.
      Gray: strip B on lines 16-19
        Not graded: it has 4 patches for 5 steps. Scan it again.
      Gray: strip A on lines 27-30
        Not graded: it has 4 patches for 5 steps. Scan it again.

    """
  with_files([("Gray", gray)], scanned, () => {
    expect run_command(command) == CommandResult { exit_code: 1, stdout }
  })
}

test "beside a Paper row, unnamed strip B doesn't excuse strip A's miscount" with scenarios {
  rows = numbered("A", gray[..4]) + numbered("B", lighter_gray) + gray_rows("Paper 95")
  scanned = meter_table("SAMPLE_NAME", rows)
  with_files(only_five, with_marks(scanned, ["B1", "Paper"]), () => {
    expect run_command(command).stdout.contains("4 patches for 5 steps. Scan it again.")
  })
}

test "a SCALE label decides whether a strip is graded, whatever its colors" with scenarios {
  rows = labeled([
    ("Gray", gray_rows("A1 52, A2 50, A3 48")),
    ("Blue", gray_rows("B1 20, B2 50, B3 80")),
    ("", ["C1 50 -60 60", "C2 50 -60 60", "C3 50 -60 60"]),
  ])
  scanned = meter_table("STUDENT SCALE SAMPLE_NAME", labeled([("Ana", rows)]))
  stdout = """
    Ana
      Gray: strip A on lines 7-9
        Left as scanned (average difference 21.33), but check its direction (backward, 18.67).
        Step 1 is too light: lightness 52, target 20.
        Step 3 is too dark: lightness 48, target 80.
      Unknown scale: strip B on lines 10-12
        Not graded: the assignment has no scale named Blue.
      Unknown scale: strip C on lines 13-15
        Not graded: with 3 patches, it looks like no scale. Give it a SCALE label.

    """
  with_files([("Gray", gray_rows("20, 50, 80"))], scanned, () => {
    expect run_command(command) == CommandResult { exit_code: 1, stdout }
  })
}
