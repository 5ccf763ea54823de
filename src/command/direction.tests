// Strips that were scanned backward, or may have been.
import server/scenarios { CommandResult, read_file, run_command }
import ../samples { gray_rows }
import ./setup { command, measured, meter_table, only_five, three_step_scales, with_files }

// The corrected file for one table of five rows, which were reversed into these.
fn reversed_into(columns: Str, listed: Str) -> Text {
  note = "# swatch: scanned backward, so the readings of the next 5 rows were reversed"
  meter_table(columns, gray_rows(listed), "Ana").replace("BEGIN_DATA\n", "BEGIN_DATA\n{note}\n")
}

test "a strip whose direction is unclear is graded as scanned, with a warning" with scenarios {
  with_files(three_step_scales, measured("Ana 1 52 0 0\nAna 2 50 0 0\nAna 3 48 0 0"), () => {
    expect run_command(command).stdout.contains("Unknown scale")
  })

  scanned = "SCALE gray\n" + measured("Ana 1 52 0 0\nAna 2 50 0 0\nAna 3 48 0 0")
  with_files(three_step_scales, scanned, () => {
    expect run_command(command).stdout.lines()[2..4] == [
      "    Left as scanned (average difference 21.33), but check its direction (backward, 18.67).",
      "    Step 1 is too light: lightness 52, target 20.",
    ]
  })
}

test "names that count down to 1 keep their readings" with scenarios {
  stdout = """
    Ana
      Five: strip A on lines 8-12
        Reversed, as it was scanned backward (average difference 1.00, not 43.00).
        Step 3 is too light: lightness 60, target 55.

    """
  scanned = meter_table("SAMPLE_NAME", gray_rows("A5 90.0, A4 72.50, A3 60, A2 37.5, A1 20"), "Ana")
  with_files(only_five, scanned, () => {
    expect run_command(command) == CommandResult { stdout }
    expect read_file("fixed")
      == reversed_into("SAMPLE_NAME", "A1 20, A2 37.5, A3 60, A4 72.50, A5 90.0")
  })
}

test "steps that count down to 1 keep their readings" with scenarios {
  scanned = meter_table("STEP", gray_rows("5 90, 4 72.5, 3 55, 2 37.5, 1 20"), "Ana")
  stdout = """
    Ana
      Five: the strip on lines 8-12
        Reversed, as it was scanned backward (average difference 0.00, not 42.00).
        No step is too light, too dark or too dull.

    """
  with_files(only_five, scanned, () => {
    expect run_command(command) == CommandResult { stdout }
    expect read_file("fixed") == reversed_into("STEP", "1 20, 2 37.5, 3 55, 4 72.5, 5 90")
  })
}
