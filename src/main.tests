// The report's layout, and the grading of steps. The whole command's other tests are in command/,
// with a file for each subject.
import server/scenarios { CommandResult, run_command, write_file }
import ./command/setup { class, command, measured, three_step_scales, with_files }

test "each student is told which steps are off, and which strips were reversed" with scenarios {
  stdout = """
    Ana
      Gray: strip A on lines 3-5
        Reversed, as it was scanned backward (average difference 1.80, not 38.20).
        Step 1 is too light: lightness 24.50, target 20.
      Red: strip B on lines 9-11
        Step 2 is too dark: lightness 4.5E1, target 50.
        Step 2 is too dull: chroma 50.00, target 60.00.

    Ben
      Gray: strip A on lines 6-8
        No step is too light, too dark or too dull.
      Red: no strip found

    """
  with_files(three_step_scales, class, () => {
    expect run_command(command) == CommandResult { stdout }
  })
}

test "options set the tolerances" with scenarios {
  with_files(three_step_scales, class, () => {
    expect not run_command("{command} --lightness 5 --chroma 10").stdout.contains("Step")
    expect run_command("{command} --lightness 0.5").stdout.contains("Step 3 is too dark")
    expect run_command("{command} --chroma=-1").exit_code == 2
  })
}

test "without options, a step may be off by 3 in lightness and 5 in chroma" with scenarios {
  rows = "Ana A1 33 36 27\nAna A2 47 48 36\nAna A3 70 24 18"
  with_files(three_step_scales, measured(rows), () => {
    expect not run_command(command).stdout.contains("Step")
    write_file("scans", measured("Ana A1 33.01 36 26.99\nAna A2 46.99 48 36\nAna A3 70 24 18"))
    expect run_command(command).stdout.count("Step") == 3
  })
}

test "a name can't send codes to the terminal" with scenarios {
  with_files(three_step_scales, measured("A\u{1b}[2J 1 20 0 0"), () => {
    expect run_command(command).stdout.starts_with("A\u{fffd}[2J\n")
  })
}
