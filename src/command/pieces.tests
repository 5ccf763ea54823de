// Dividing a run into strips by their colors.
import server/scenarios { CommandResult, read_file, run_command }
import ../samples { gray_rows, numbered, with_marks }
import ./setup {
  class_table, command, gray, gray_and_red, meter_table, named, red, repainted, ten_step_gray,
  with_files,
}

fn numbered_through(colors: [Text], student: Str) -> Text {
  meter_table("SAMPLE_ID", numbered("", colors), student)
}

test "strips that are numbered straight through are found by their colors" with scenarios {
  painted = repainted(gray, 3, "60.80 0 0")
  stdout = """
    Ana
      Gray: the strip on lines 8-12
        Found by its colors in lines 8-16.
        Step 3 is too light: lightness 60.80, target 55.
      Red: the strip on lines 13-16
        Reversed, as it was scanned backward (average difference 0.00, not 31.04).
        Found by its colors in lines 8-16.
        No step is too light, too dark or too dull.

    """
  reversal = "# swatch: scanned backward, so the readings of the next 4 rows were reversed"
  fixed = numbered_through(painted + red, "Ana")
    .replace("\n1 ", "\n# swatch: found a strip of 5 rows by its colors\n1 ")
    .replace("\n6 ", "\n{reversal}\n6 ")
  with_files(gray_and_red, numbered_through(painted + red.reversed(), "Ana"), () => {
    expect run_command(command) == CommandResult { stdout }
    expect read_file("fixed") == fixed
    again = run_command("targets fixed -o again")
    expect again.exit_code == 0 and not again.stdout.contains("Found")
    expect read_file("again") == fixed
  })
}

test "strips that were found by their colors may repeat each other, or differ" with scenarios {
  later = gray_rows("20.2, 37.4, 55.1, 72.6, 89.9, 20, 31, 55, 72.5, 90")
  stdout = """
    Unnamed student
      Gray: the strip on lines 7-11
        Left out, as it was scanned backward, and repeated by the strip on lines 16-20.
      Red: the strip on lines 12-15
        Found by its colors in lines 7-25.
        No step is too light, too dark or too dull.
      Gray: the strip on lines 16-20
        Found by its colors in lines 7-25.
        One of 2 strips for this scale that may be different work, so each is kept.
        No step is too light, too dark or too dull.
      Gray: the strip on lines 21-25
        Found by its colors in lines 7-25.
        One of 2 strips for this scale that may be different work, so each is kept.
        Step 2 is too dark: lightness 31, target 37.5.

    """
  with_files(gray_and_red, meter_table("", gray.reversed() + red + later), () => {
    expect run_command(command) == CommandResult { stdout }
  })
}

test "a patch may be exactly 20 from its step, in a strip that's found by its colors"
    with scenarios {
  scanned = numbered_through(repainted(gray, 3, "75 0 0") + red, "Ana")
    + numbered_through(repainted(gray, 3, "75.01 0 0") + red, "Ben")
  stdout = """
    Ana
      Gray: the strip on lines 8-12
        Found by its colors in lines 8-16.
        Step 3 is too light: lightness 75, target 55.
      Red: the strip on lines 13-16
        Found by its colors in lines 8-16.
        No step is too light, too dark or too dull.

    Ben
      Red: the strip on lines 25-33
        Not graded: it has 9 patches for 4 steps. Scan it again.
        If this is several strips, put the line "# swatch: strip" above each.
      Gray: no strip found

    """
  with_files(gray_and_red, scanned, () => {
    expect run_command(command) == CommandResult { exit_code: 1, stdout }
  })
}

test "two strips are told from one longer scale if they fit clearly better" with scenarios {
  low = gray_rows("20, 27.5, 35, 42.5, 50")
  high = gray_rows("60, 67.5, 75, 82.5, 90")
  scanned =
    class_table([("Ana", numbered("", high + low)), ("Ben", numbered("", low + high))], "SAMPLE_ID")
  stdout = """
    Ana
      High: the strip on lines 7-11
        Found by its colors in lines 7-16.
        No step is too light, too dark or too dull.
      Low: the strip on lines 12-16
        Found by its colors in lines 7-16.
        No step is too light, too dark or too dull.
      Ten: no strip found

    Ben
      Ten: the strip on lines 17-26
        No step is too light, too dark or too dull.
      Low: no strip found
      High: no strip found

    """
  with_files([("Ten", ten_step_gray), ("Low", low), ("High", high)], scanned, () => {
    expect run_command(command) == CommandResult { stdout }
  })
}

test "a strip that has a name isn't divided, and Munsell's hues name no strip" with scenarios {
  hues: List<Text> = ["50 50 25", "80 0 70", "50 -45 15", "50 -20 -30", "40 35 -30"]
  scanned = meter_table("SAMPLE_NAME", numbered("A", gray + red), "Ana")
    + meter_table("SAMPLE_NAME", named("5R 5Y 5G 5B 5P", hues), "Ben")
  stdout = """
    Ana
      Red: strip A on lines 8-16
        Not graded: it has 9 patches for 4 steps. Scan it again.
      Gray: no strip found
      Hues: no strip found

    Ben
      Hues: the strip on lines 25-29
        No step is too light, too dark or too dull.
      Gray: no strip found
      Red: no strip found

    """
  with_files(gray_and_red + [("Hues", hues)], scanned, () => {
    expect run_command(command) == CommandResult { exit_code: 1, stdout }
  })
}

test "a run that could be divided two ways stays whole, unless it's marked by hand" with scenarios {
  marked = with_marks(numbered_through(gray + red, "Ben"), ["1", "6"])
  scales = gray_and_red + [("Darks", gray[..3]), ("Lights", gray[3..])]
  stdout = """
    Ana
      Red: the strip on lines 8-16
        Not graded: it has 9 patches for 4 steps. Scan it again.
        If this is several strips, put the line "# swatch: strip" above each.
      Gray: no strip found
      Darks: no strip found
      Lights: no strip found

    Ben
      Gray: the strip on lines 26-30
        No step is too light, too dark or too dull.
      Red: the strip on lines 32-35
        No step is too light, too dark or too dull.
      Darks: no strip found
      Lights: no strip found

    """
  with_files(scales, numbered_through(gray + red, "Ana") + marked, () => {
    expect run_command(command) == CommandResult { exit_code: 1, stdout }
  })
}

test "a run that can't be divided stays whole, and a long one is told how to mark it"
    with scenarios {
  scanned = numbered_through(gray[..2] + gray[3..] + red[..2] + red[1..], "Ana")
    + numbered_through(gray + ["90.1 0 0"], "Ben")
  stdout = """
    Ana
      Red: the strip on lines 8-16
        Not graded: it has 9 patches for 4 steps. Scan it again.
        If this is several strips, put the line "# swatch: strip" above each.
      Gray: no strip found

    Ben
      Gray: the strip on lines 25-30
        Not graded: it has 6 patches for 5 steps. Scan it again.
      Red: no strip found

    """
  with_files(gray_and_red, scanned, () => {
    expect run_command(command) == CommandResult { exit_code: 1, stdout }
    expect read_file("fixed") == scanned
  })
}

test "only a run is told how to mark strips, from two patches too many, even if like no scale"
    with scenarios {
  colors: List<Text> = List.filled(7, each("55 0 0", "50 -60 60"))
  (names, is_told) = each(("1 2 3 4 5 6 7", true), ("1 2 3 3 4 5 6", false))
  with_files(gray_and_red, meter_table("SAMPLE_ID", named(names, colors), "Ana"), () => {
    expect run_command(command).stdout.contains("If this is several strips") == is_told
  })
}
