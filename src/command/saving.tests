// Saving the corrected file.
import server/scenarios {
  CommandResult, check_all_or_nothing, check_concurrent, read_file, run_command, start_command,
}
import ./setup {
  assignment_of, class, command, measured, only_five, refusal, three_step_scales, with_files,
}

test "the corrected file is saved, and needs no more correcting" with scenarios {
  with_files(three_step_scales, class, () => {
    _ = run_command(command)
    expect read_file("fixed")?.contains("Ana A1 24.50 0 0\nAna A2 50.0 0 0\nAna A3 79.10 0 0\n")
      == true
    expect not run_command("targets fixed -o again").stdout.contains("Reversed")
    expect read_file("again") == read_file("fixed")
  })
}

test "joined files are saved with one kind of line ending, and no byte order mark" with scenarios {
  (first, second) = (measured("Ana A1 20 0 0"), measured("Ben A1 20 0 0"))
  with_files(three_step_scales, "\u{feff}{first}\u{feff}{second.replace("\n", "\r\n")}", () => {
    _ = run_command(command)
    expect read_file("fixed") == (first + second).replace("\n", "\r\n")
  })
}

test "an input is never overwritten" with scenarios {
  input = each("targets", "scans")
  with_files(three_step_scales, class, () => {
    expect run_command("targets scans -o ./{input}") == refusal("--out would overwrite {input}")
    expect read_file("targets") == assignment_of(three_step_scales) and read_file("scans") == class
  })
}

test "nothing is saved if the report can't be printed" with scenarios {
  with_files(three_step_scales, class, () => {
    process = start_command(command)
    process.close_output()
    expect process.wait_for_exit(1m) == 2
    expect read_file("fixed") is none
  })
}

test "a file that can't be saved is an error" with scenarios {
  with_files(three_step_scales, class, () => {
    outcome = run_command("targets scans -o nowhere/fixed")
    expect outcome.exit_code == 2 and outcome.stderr.contains("couldn't be saved")
  })
}

test "whatever fails, the corrected file is whole or not there" with scenarios {
  with_files(three_step_scales, class, () => check_all_or_nothing(command))
}

test "two runs with one output act as if one ran after the other" with scenarios {
  other = "targets targets --out fixed"
  with_files(three_step_scales, class, () => check_concurrent(command, other))
}

// A table from a meter that has its own order of columns, tabs, decimal commas and CR LF. `note`
// goes above its rows.
fn windows_table(lightnesses: [Str], note: Str = "") -> Text {
  format = "BEGIN_DATA_FORMAT\nLAB_B\tlab_l\tSAMPLE_NAME\tLAB_A\nEND_DATA_FORMAT"
  rows = List.filled_by(lightnesses.size, at => "0,00\t{lightnesses[at]}\tA{at + 1}\t-0,0\n")
  body = "NUMBER_OF_SETS {rows.size}\nBEGIN_DATA\n{note}{rows.join("")}END_DATA"
  "CGATS.17\nSTUDENT \"Zoë\"\n{format}\n{body}\n".replace("\n", "\r\n")
}

test "a reversed strip is saved in the meter's own style and digits, and reads back"
    with scenarios {
  painted: List<Str> = ["20", "37,5", "060,50", "72,50", "9.0E1"]
  note = "# swatch: scanned backward, so the readings of the next 5 rows were reversed\n"
  stdout = """
    Zoë
      Five: strip A on lines 8-12
        Reversed, as it was scanned backward (average difference 1.10, not 43.10).
        Step 3 is too light: lightness 060,50, target 55.

    """
  read_back = """
    Zoë
      Five: strip A on lines 9-13
        Step 3 is too light: lightness 060,50, target 55.

    """
  with_files(only_five, windows_table(painted.reversed()), () => {
    expect run_command(command) == CommandResult { stdout }
    expect read_file("fixed") == windows_table(painted, note)
    expect run_command("targets fixed --out again") == CommandResult { stdout: read_back }
  })
}
