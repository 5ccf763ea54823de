// These tests run the real main on a simulated machine.
import server/scenarios { CommandResult, read_file, run_command, write_file }
import ./samples { gray_rows, numbered, with_marks }
import ./command/setup {
  class, class_table, command, four_step_gray, gray, gray_and_red, labeled, measured, meter_table,
  named, only_five, red, repainted, run_for, three_step_scales, with_files,
}

test "each student is told which steps are off, and which strips were reversed" with scenarios {
  stdout = """
    Ana
      Gray: strip A on lines 3-5
        Reversed, as it was scanned backward (average difference 1.80, not 38.20).
        Step 1 is too light: lightness 24.50, target 20.
      Red: strip B on lines 9-11
        Step 2 is too dark: lightness 4.5E1, target 50.
        Step 2 is too dull: chroma 50.00, target 60.00.

    Ben
      Gray: strip A on lines 6-8
        No step is too light, too dark or too dull.
      Red: no strip found

    """
  with_files(three_step_scales, class, () => {
    expect run_command(command) == CommandResult { stdout }
  })
}

test "options set the tolerances" with scenarios {
  with_files(three_step_scales, class, () => {
    expect not run_command("{command} --lightness 5 --chroma 10").stdout.contains("Step")
    expect run_command("{command} --lightness 0.5").stdout.contains("Step 3 is too dark")
    expect run_command("{command} --chroma=-1").exit_code == 2
  })
}

test "without options, a step may be off by 3 in lightness and 5 in chroma" with scenarios {
  rows = "Ana A1 33 36 27\nAna A2 47 48 36\nAna A3 70 24 18"
  with_files(three_step_scales, measured(rows), () => {
    expect not run_command(command).stdout.contains("Step")
    write_file("scans", measured("Ana A1 33.01 36 26.99\nAna A2 46.99 48 36\nAna A3 70 24 18"))
    expect run_command(command).stdout.count("Step") == 3
  })
}

test "a strip whose direction is unclear is graded as scanned, with a warning" with scenarios {
  with_files(three_step_scales, measured("Ana 1 52 0 0\nAna 2 50 0 0\nAna 3 48 0 0"), () => {
    expect run_command(command).stdout.contains("Unknown scale")
  })

  scanned = "SCALE gray\n" + measured("Ana 1 52 0 0\nAna 2 50 0 0\nAna 3 48 0 0")
  with_files(three_step_scales, scanned, () => {
    expect run_command(command).stdout.lines()[2..4] == [
      "    Left as scanned (average difference 21.33), but check its direction (backward, 18.67).",
      "    Step 1 is too light: lightness 52, target 20.",
    ]
  })
}

// The corrected file for one table of five rows, which were reversed into these.
fn reversed_into(columns: Str, listed: Str) -> Text {
  note = "# swatch: scanned backward, so the readings of the next 5 rows were reversed"
  meter_table(columns, gray_rows(listed), "Ana").replace("BEGIN_DATA\n", "BEGIN_DATA\n{note}\n")
}

test "names that count down to 1 keep their readings" with scenarios {
  stdout = """
    Ana
      Five: strip A on lines 8-12
        Reversed, as it was scanned backward (average difference 1.00, not 43.00).
        Step 3 is too light: lightness 60, target 55.

    """
  scanned = meter_table("SAMPLE_NAME", gray_rows("A5 90.0, A4 72.50, A3 60, A2 37.5, A1 20"), "Ana")
  with_files(only_five, scanned, () => {
    expect run_command(command) == CommandResult { stdout }
    expect read_file("fixed")
      == reversed_into("SAMPLE_NAME", "A1 20, A2 37.5, A3 60, A4 72.50, A5 90.0")
  })
}

test "steps that count down to 1 keep their readings" with scenarios {
  scanned = meter_table("STEP", gray_rows("5 90, 4 72.5, 3 55, 2 37.5, 1 20"), "Ana")
  stdout = """
    Ana
      Five: the strip on lines 8-12
        Reversed, as it was scanned backward (average difference 0.00, not 42.00).
        No step is too light, too dark or too dull.

    """
  with_files(only_five, scanned, () => {
    expect run_command(command) == CommandResult { stdout }
    expect read_file("fixed") == reversed_into("STEP", "1 20, 2 37.5, 3 55, 4 72.5, 5 90")
  })
}

test "letters along a strip are its patch numbers" with scenarios {
  ana = named("A1 B1 C1 D1 E1 D2 C2 B2 A2", gray + red.reversed())
  ben = named("1a 1b 1d 1e 2a 2b 2c 2d", gray[..2] + gray[3..] + red)
  scanned = meter_table("SAMPLE_NAME", ana, "Ana") + meter_table("SAMPLE_LOC", ben, "Ben")
  stdout = """
    Ana
      Gray: strip 1 on lines 8-12
        No step is too light, too dark or too dull.
      Red: strip 2 on lines 13-16
        Reversed, as it was scanned backward (average difference 0.00, not 31.04).
        No step is too light, too dark or too dull.
      Four: no strip found

    Ben
      Gray: strip 1 on lines 25-28
        Not graded: it has 4 patches for 5 steps. Scan it again.
      Red: strip 2 on lines 29-32
        No step is too light, too dark or too dull.
      Four: no strip found

    """
  with_files(gray_and_red + [("Four", four_step_gray)], scanned, () => {
    expect run_command(command) == CommandResult { exit_code: 1, stdout }
    expect read_file("fixed")?.contains("A2 45 60 35\nB2 58 44 26\nC2 71 28 16\nD2 85 12 7") == true
  })
}

fn numbered_through(colors: [Text], student: Str) -> Text {
  meter_table("SAMPLE_ID", numbered("", colors), student)
}

test "strips that are numbered straight through are found by their colors" with scenarios {
  painted = repainted(gray, 3, "60.80 0 0")
  stdout = """
    Ana
      Gray: the strip on lines 8-12
        Found by its colors in lines 8-16.
        Step 3 is too light: lightness 60.80, target 55.
      Red: the strip on lines 13-16
        Reversed, as it was scanned backward (average difference 0.00, not 31.04).
        Found by its colors in lines 8-16.
        No step is too light, too dark or too dull.

    """
  reversal = "# swatch: scanned backward, so the readings of the next 4 rows were reversed"
  fixed = numbered_through(painted + red, "Ana")
    .replace("\n1 ", "\n# swatch: found a strip of 5 rows by its colors\n1 ")
    .replace("\n6 ", "\n{reversal}\n6 ")
  with_files(gray_and_red, numbered_through(painted + red.reversed(), "Ana"), () => {
    expect run_command(command) == CommandResult { stdout }
    expect read_file("fixed") == fixed
    again = run_command("targets fixed -o again")
    expect again.exit_code == 0 and not again.stdout.contains("Found")
    expect read_file("again") == fixed
  })
}

test "strips that were found by their colors may repeat each other, or differ" with scenarios {
  later = gray_rows("20.2, 37.4, 55.1, 72.6, 89.9, 20, 31, 55, 72.5, 90")
  stdout = """
    Unnamed student
      Gray: the strip on lines 7-11
        Left out, as it was scanned backward, and repeated by the strip on lines 16-20.
      Red: the strip on lines 12-15
        Found by its colors in lines 7-25.
        No step is too light, too dark or too dull.
      Gray: the strip on lines 16-20
        Found by its colors in lines 7-25.
        One of 2 strips for this scale that may be different work, so each is kept.
        No step is too light, too dark or too dull.
      Gray: the strip on lines 21-25
        Found by its colors in lines 7-25.
        One of 2 strips for this scale that may be different work, so each is kept.
        Step 2 is too dark: lightness 31, target 37.5.

    """
  with_files(gray_and_red, meter_table("", gray.reversed() + red + later), () => {
    expect run_command(command) == CommandResult { stdout }
  })
}

test "a run that can't be divided stays whole, and a long one is told how to mark it"
    with scenarios {
  scanned = numbered_through(gray[..2] + gray[3..] + red[..2] + red[1..], "Ana")
    + numbered_through(gray + ["90.1 0 0"], "Ben")
  stdout = """
    Ana
      Red: the strip on lines 8-16
        Not graded: it has 9 patches for 4 steps. Scan it again.
        If this is several strips, put the line "# swatch: strip" above each.
      Gray: no strip found

    Ben
      Gray: the strip on lines 25-30
        Not graded: it has 6 patches for 5 steps. Scan it again.
      Red: no strip found

    """
  with_files(gray_and_red, scanned, () => {
    expect run_command(command) == CommandResult { exit_code: 1, stdout }
    expect read_file("fixed") == scanned
  })
}

test "only a run is told how to mark strips, from two patches too many, even if like no scale"
    with scenarios {
  colors: List<Text> = List.filled(7, each("55 0 0", "50 -60 60"))
  (names, is_told) = each(("1 2 3 4 5 6 7", true), ("1 2 3 3 4 5 6", false))
  with_files(gray_and_red, meter_table("SAMPLE_ID", named(names, colors), "Ana"), () => {
    expect run_command(command).stdout.contains("If this is several strips") == is_told
  })
}

test "a patch may be exactly 20 from its step, in a strip that's found by its colors"
    with scenarios {
  scanned = numbered_through(repainted(gray, 3, "75 0 0") + red, "Ana")
    + numbered_through(repainted(gray, 3, "75.01 0 0") + red, "Ben")
  stdout = """
    Ana
      Gray: the strip on lines 8-12
        Found by its colors in lines 8-16.
        Step 3 is too light: lightness 75, target 55.
      Red: the strip on lines 13-16
        Found by its colors in lines 8-16.
        No step is too light, too dark or too dull.

    Ben
      Red: the strip on lines 25-33
        Not graded: it has 9 patches for 4 steps. Scan it again.
        If this is several strips, put the line "# swatch: strip" above each.
      Gray: no strip found

    """
  with_files(gray_and_red, scanned, () => {
    expect run_command(command) == CommandResult { exit_code: 1, stdout }
  })
}

test "a run that could be divided two ways stays whole, unless it's marked by hand" with scenarios {
  marked = with_marks(numbered_through(gray + red, "Ben"), ["1", "6"])
  scales = gray_and_red + [("Darks", gray[..3]), ("Lights", gray[3..])]
  stdout = """
    Ana
      Red: the strip on lines 8-16
        Not graded: it has 9 patches for 4 steps. Scan it again.
        If this is several strips, put the line "# swatch: strip" above each.
      Gray: no strip found
      Darks: no strip found
      Lights: no strip found

    Ben
      Gray: the strip on lines 26-30
        No step is too light, too dark or too dull.
      Red: the strip on lines 32-35
        No step is too light, too dark or too dull.
      Darks: no strip found
      Lights: no strip found

    """
  with_files(scales, numbered_through(gray + red, "Ana") + marked, () => {
    expect run_command(command) == CommandResult { exit_code: 1, stdout }
  })
}

test "a strip that has a name isn't divided, and Munsell's hues name no strip" with scenarios {
  hues: List<Text> = ["50 50 25", "80 0 70", "50 -45 15", "50 -20 -30", "40 35 -30"]
  scanned = meter_table("SAMPLE_NAME", numbered("A", gray + red), "Ana")
    + meter_table("SAMPLE_NAME", named("5R 5Y 5G 5B 5P", hues), "Ben")
  stdout = """
    Ana
      Red: strip A on lines 8-16
        Not graded: it has 9 patches for 4 steps. Scan it again.
      Gray: no strip found
      Hues: no strip found

    Ben
      Hues: the strip on lines 25-29
        No step is too light, too dark or too dull.
      Gray: no strip found
      Red: no strip found

    """
  with_files(gray_and_red + [("Hues", hues)], scanned, () => {
    expect run_command(command) == CommandResult { exit_code: 1, stdout }
  })
}

test "a name can't send codes to the terminal" with scenarios {
  with_files(three_step_scales, measured("A\u{1b}[2J 1 20 0 0"), () => {
    expect run_command(command).stdout.starts_with("A\u{fffd}[2J\n")
  })
}

test "a pass goes by its own numbers, though an earlier one has an empty name" with scenarios {
  backward = "A4 72.5, A3 55, A2 37.5, A1 20"
  skipping = "A2 37.5, A4 72.5, A5 90"
  scanned = class_table([
    ("Ana", gray_rows("\"\" 90, {backward}, A5 90, {backward}")),
    ("Ben", gray_rows("\"\" 20, {skipping}, A1 20, {skipping}")),
  ])
  stdout = """
    Ana
      Five: the strip on lines 7-11
        Left out, as it was scanned backward, and repeated by the strip on lines 12-16.
      Five: the strip on lines 12-16
        Reversed, as it was scanned backward (average difference 0.00, not 42.00).
        No step is too light, too dark or too dull.
      Four: no strip found

    Ben
      Four: the strip on lines 17-24
        Not graded: it has 8 patches for 4 steps. Scan it again.
        If this is several strips, put the line "# swatch: strip" above each.
      Five: no strip found

    """
  with_files([("Five", gray), ("Four", gray_rows("20, 43.3, 66.7, 90"))], scanned, () => {
    expect run_command(command) == CommandResult { exit_code: 1, stdout }
    kept = labeled([("Ana", numbered("A", gray))]).join("\n")
    expect read_file("fixed")?.contains(kept) == true
  })
}

test "beside a Paper row, a scan and one that counts back are still two" with scenarios {
  (third, remark) = each(("55", "Left out"), ("65", "One of 2 strips"))
  scanned = class_table([
    ("Cy", numbered("A", gray)),
    ("Cy", gray_rows("A5 90, A4 72.5, A3 {third}, A2 37.5, A1 20")),
    ("Studio", gray_rows("Paper 95")),
  ])
  with_files([("Peak", gray + gray.reversed()), ("Five", gray)], scanned, () => {
    outcome = run_for("Cy")
    expect outcome.exit_code == 0 and outcome.stdout.contains(remark)
    expect outcome.stdout.ends_with("Peak: no strip found\n")
  })
}

const ten_step_gray = gray_rows("20, 27.8, 35.6, 43.3, 51.1, 58.9, 66.7, 74.4, 82.2, 90")

test "a strip that's scanned twice isn't graded as a scale twice as long" with scenarios {
  ana = numbered("", gray + gray)
  ben = numbered("", repainted(ten_step_gray, 5, "75 0 0"))
  scanned = class_table([("Ana", ana), ("Ben", ben)], "SAMPLE_ID")
  stdout = """
    Ana
      Five: the strip on lines 7-11
        Left out, as it was repeated by the strip on lines 12-16.
      Five: the strip on lines 12-16
        No step is too light, too dark or too dull.
      Ten: no strip found

    Ben
      Ten: the strip on lines 17-26
        Step 5 is too light: lightness 75, target 51.1.
      Five: no strip found

    """
  with_files([("Five", gray), ("Ten", ten_step_gray)], scanned, () => {
    expect run_command(command) == CommandResult { stdout }
  })
}

test "four scans of a strip aren't taken for two of a scale twice as long" with scenarios {
  scanned = class_table([("Ana", numbered("", gray + gray + gray + gray))], "SAMPLE_ID")
  stdout = """
    Ana
      Five: the strip on lines 7-11
        Left out, as it was repeated by the strip on lines 22-26.
      Five: the strip on lines 12-16
        Left out, as it was repeated by the strip on lines 22-26.
      Five: the strip on lines 17-21
        Left out, as it was repeated by the strip on lines 22-26.
      Five: the strip on lines 22-26
        No step is too light, too dark or too dull.
      Ten: no strip found

    """
  with_files([("Ten", ten_step_gray), ("Five", gray)], scanned, () => {
    expect run_command(command) == CommandResult { stdout }
  })
}

test "two strips are told from one longer scale if they fit clearly better" with scenarios {
  low = gray_rows("20, 27.5, 35, 42.5, 50")
  high = gray_rows("60, 67.5, 75, 82.5, 90")
  scanned =
    class_table([("Ana", numbered("", high + low)), ("Ben", numbered("", low + high))], "SAMPLE_ID")
  stdout = """
    Ana
      High: the strip on lines 7-11
        Found by its colors in lines 7-16.
        No step is too light, too dark or too dull.
      Low: the strip on lines 12-16
        Found by its colors in lines 7-16.
        No step is too light, too dark or too dull.
      Ten: no strip found

    Ben
      Ten: the strip on lines 17-26
        No step is too light, too dark or too dull.
      Low: no strip found
      High: no strip found

    """
  with_files([("Ten", ten_step_gray), ("Low", low), ("High", high)], scanned, () => {
    expect run_command(command) == CommandResult { stdout }
  })
}
