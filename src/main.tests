// These tests run the real main on a simulated machine.
import server/scenarios { CommandResult, read_file, run_command, write_file }
import ./samples { gray_rows }
import ./command/setup {
  class, command, four_step_gray, gray, gray_and_red, measured, meter_table, named, only_five, red,
  three_step_scales, with_files,
}

test "each student is told which steps are off, and which strips were reversed" with scenarios {
  stdout = """
    Ana
      Gray: strip A on lines 3-5
        Reversed, as it was scanned backward (average difference 1.80, not 38.20).
        Step 1 is too light: lightness 24.50, target 20.
      Red: strip B on lines 9-11
        Step 2 is too dark: lightness 4.5E1, target 50.
        Step 2 is too dull: chroma 50.00, target 60.00.

    Ben
      Gray: strip A on lines 6-8
        No step is too light, too dark or too dull.
      Red: no strip found

    """
  with_files(three_step_scales, class, () => {
    expect run_command(command) == CommandResult { stdout }
  })
}

test "options set the tolerances" with scenarios {
  with_files(three_step_scales, class, () => {
    expect not run_command("{command} --lightness 5 --chroma 10").stdout.contains("Step")
    expect run_command("{command} --lightness 0.5").stdout.contains("Step 3 is too dark")
    expect run_command("{command} --chroma=-1").exit_code == 2
  })
}

test "without options, a step may be off by 3 in lightness and 5 in chroma" with scenarios {
  rows = "Ana A1 33 36 27\nAna A2 47 48 36\nAna A3 70 24 18"
  with_files(three_step_scales, measured(rows), () => {
    expect not run_command(command).stdout.contains("Step")
    write_file("scans", measured("Ana A1 33.01 36 26.99\nAna A2 46.99 48 36\nAna A3 70 24 18"))
    expect run_command(command).stdout.count("Step") == 3
  })
}

test "a strip whose direction is unclear is graded as scanned, with a warning" with scenarios {
  with_files(three_step_scales, measured("Ana 1 52 0 0\nAna 2 50 0 0\nAna 3 48 0 0"), () => {
    expect run_command(command).stdout.contains("Unknown scale")
  })

  scanned = "SCALE gray\n" + measured("Ana 1 52 0 0\nAna 2 50 0 0\nAna 3 48 0 0")
  with_files(three_step_scales, scanned, () => {
    expect run_command(command).stdout.lines()[2..4] == [
      "    Left as scanned (average difference 21.33), but check its direction (backward, 18.67).",
      "    Step 1 is too light: lightness 52, target 20.",
    ]
  })
}

// The corrected file for one table of five rows, which were reversed into these.
fn reversed_into(columns: Str, listed: Str) -> Text {
  note = "# swatch: scanned backward, so the readings of the next 5 rows were reversed"
  meter_table(columns, gray_rows(listed), "Ana").replace("BEGIN_DATA\n", "BEGIN_DATA\n{note}\n")
}

test "names that count down to 1 keep their readings" with scenarios {
  stdout = """
    Ana
      Five: strip A on lines 8-12
        Reversed, as it was scanned backward (average difference 1.00, not 43.00).
        Step 3 is too light: lightness 60, target 55.

    """
  scanned = meter_table("SAMPLE_NAME", gray_rows("A5 90.0, A4 72.50, A3 60, A2 37.5, A1 20"), "Ana")
  with_files(only_five, scanned, () => {
    expect run_command(command) == CommandResult { stdout }
    expect read_file("fixed")
      == reversed_into("SAMPLE_NAME", "A1 20, A2 37.5, A3 60, A4 72.50, A5 90.0")
  })
}

test "steps that count down to 1 keep their readings" with scenarios {
  scanned = meter_table("STEP", gray_rows("5 90, 4 72.5, 3 55, 2 37.5, 1 20"), "Ana")
  stdout = """
    Ana
      Five: the strip on lines 8-12
        Reversed, as it was scanned backward (average difference 0.00, not 42.00).
        No step is too light, too dark or too dull.

    """
  with_files(only_five, scanned, () => {
    expect run_command(command) == CommandResult { stdout }
    expect read_file("fixed") == reversed_into("STEP", "1 20, 2 37.5, 3 55, 4 72.5, 5 90")
  })
}

test "letters along a strip are its patch numbers" with scenarios {
  ana = named("A1 B1 C1 D1 E1 D2 C2 B2 A2", gray + red.reversed())
  ben = named("1a 1b 1d 1e 2a 2b 2c 2d", gray[..2] + gray[3..] + red)
  scanned = meter_table("SAMPLE_NAME", ana, "Ana") + meter_table("SAMPLE_LOC", ben, "Ben")
  stdout = """
    Ana
      Gray: strip 1 on lines 8-12
        No step is too light, too dark or too dull.
      Red: strip 2 on lines 13-16
        Reversed, as it was scanned backward (average difference 0.00, not 31.04).
        No step is too light, too dark or too dull.
      Four: no strip found

    Ben
      Gray: strip 1 on lines 25-28
        Not graded: it has 4 patches for 5 steps. Scan it again.
      Red: strip 2 on lines 29-32
        No step is too light, too dark or too dull.
      Four: no strip found

    """
  with_files(gray_and_red + [("Four", four_step_gray)], scanned, () => {
    expect run_command(command) == CommandResult { exit_code: 1, stdout }
    expect read_file("fixed")?.contains("A2 45 60 35\nB2 58 44 26\nC2 71 28 16\nD2 85 12 7") == true
  })
}

test "a name can't send codes to the terminal" with scenarios {
  with_files(three_step_scales, measured("A\u{1b}[2J 1 20 0 0"), () => {
    expect run_command(command).stdout.starts_with("A\u{fffd}[2J\n")
  })
}
