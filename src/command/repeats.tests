// Which scans are left out as repeats, and which are kept.
import server/scenarios { CommandResult, read_file, run_command }
import ../samples { gray_rows, numbered, with_marks }
import ./setup {
  command, five_step_red, five_step_scales, gray, lighter_gray, measured, meter_table, named,
  only_five, three_step_scales, with_files,
}

test "repeated scans are reported, and strips that differ are each graded" with scenarios {
  rows = """
    Ana A1 20 0 0
    Ana A2 80 0 0
    Ana A1 81 0 0
    Ana A2 51 0 0
    Ana A3 21 0 0
    Ana A1 20 0 0
    Ana A2 50 0 0
    Ana A3 80 0 0
    Ana B1 20 0 0
    Ana B2 40 0 0
    Ana B3 80 0 0
    """
  stdout = """
    Ana
      Gray: strip A on lines 3-4
        Not graded: it has 2 patches for 3 steps. Another scan of this scale was graded.
      Gray: strip A on lines 5-7
        Left out, as it was scanned backward, and repeated by strip A on lines 8-10.
      Gray: strip A on lines 8-10
        One of 2 strips for this scale that differ, so each is kept.
        No step is too light, too dark or too dull.
      Gray: strip B on lines 11-13
        One of 2 strips for this scale that differ, so each is kept.
        Step 2 is too dark: lightness 40, target 50.
      Red: no strip found

    """
  with_files(three_step_scales, measured(rows), () => {
    expect run_command(command) == CommandResult { exit_code: 1, stdout }
  })
}

test "a named student's scan is repeated in any table, under any strip name" with scenarios {
  scanned = meter_table("SAMPLE_NAME", numbered("A", gray), "Ana")
    + meter_table("SAMPLE_NAME", numbered("B", lighter_gray), "Ana")
  stdout = """
    Ana
      Five: strip A on lines 8-12
        Left out, as it was repeated by strip B on lines 21-25.
      Five: strip B on lines 21-25
        No step is too light, too dark or too dull.

    """
  with_files(only_five, scanned, () => { expect run_command(command) == CommandResult { stdout } })
}

test "unnamed students in different tables each keep their work" with scenarios {
  scanned = meter_table("SAMPLE_NAME", gray_rows("A1 20, A2 37.5, A3 58.5, A4 72.5, A5 90"))
    + meter_table("SAMPLE_NAME", numbered("A", lighter_gray))
  stdout = """
    Unnamed student
      Five: strip A on lines 7-11
        One of 2 strips for this scale that may be different work, so each is kept.
        Step 3 is too light: lightness 58.5, target 55.
      Five: strip A on lines 19-23
        One of 2 strips for this scale that may be different work, so each is kept.
        No step is too light, too dark or too dull.

    """
  with_files(only_five, scanned, () => {
    expect run_command(command) == CommandResult { stdout }
    expect read_file("fixed") == scanned
  })
}

test "an unnamed scan is only repeated under its own strip name" with scenarios {
  again = gray_rows("20.2, 37.4, 55.1, 72.6, 89.9")
  rows = numbered("A", gray) + numbered("A", again) + numbered("B", lighter_gray)
  stdout = """
    Unnamed student
      Five: strip A on lines 7-11
        Left out, as it was repeated by strip A on lines 12-16.
      Five: strip A on lines 12-16
        One of 2 strips for this scale that may be different work, so each is kept.
        No step is too light, too dark or too dull.
      Five: strip B on lines 17-21
        One of 2 strips for this scale that may be different work, so each is kept.
        No step is too light, too dark or too dull.

    """
  with_files(only_five, meter_table("SAMPLE_NAME", rows), () => {
    expect run_command(command) == CommandResult { stdout }
  })
}

test "unnamed strips A and B are both kept beside a strip named 1 to 5" with scenarios {
  names = "A1 A2 A3 A4 A5 B1 B2 B3 B4 B5 1 2 3 4 5"
  scanned = meter_table("SAMPLE_NAME", named(names, gray + lighter_gray + five_step_red))
  stdout = """
    Unnamed student
      Gray: the strip on lines 7-11
        Found by its colors in lines 7-21.
        One of 2 strips for this scale that may be different work, so each is kept.
        No step is too light, too dark or too dull.
      Gray: the strip on lines 12-16
        Found by its colors in lines 7-21.
        One of 2 strips for this scale that may be different work, so each is kept.
        No step is too light, too dark or too dull.
      Red: the strip on lines 17-21
        Found by its colors in lines 7-21.
        No step is too light, too dark or too dull.

    """
  with_files(five_step_scales, scanned, () => {
    expect run_command(command) == CommandResult { stdout }
  })
}

test "unnamed strips A and B are both kept beside a Paper row" with scenarios {
  rows = numbered("A", gray) + numbered("B", lighter_gray) + gray_rows("Paper 95")
  scanned = meter_table("SAMPLE_NAME", rows)
  with_files(only_five, with_marks(scanned, ["Paper", each("A1", "B1")]), () => {
    expect run_command(command).stdout.count("may be different work, so each is kept") == 2
    expect read_file("fixed")?.contains("A1 20 0 0") == true
  })
}
