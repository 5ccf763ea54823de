// Dividing a strip that was scanned several times, with nothing to mark where each scan begins.
import server/scenarios { CommandResult, read_file, run_command }
import ../samples { gray_rows, numbered }
import ./setup {
  class_table, command, gray, labeled, repainted, run_for, ten_step_gray, with_files,
}

test "a strip that's scanned twice isn't graded as a scale twice as long" with scenarios {
  ana = numbered("", gray + gray)
  ben = numbered("", repainted(ten_step_gray, 5, "75 0 0"))
  scanned = class_table([("Ana", ana), ("Ben", ben)], "SAMPLE_ID")
  stdout = """
    Ana
      Five: the strip on lines 7-11
        Left out, as it was repeated by the strip on lines 12-16.
      Five: the strip on lines 12-16
        No step is too light, too dark or too dull.
      Ten: no strip found

    Ben
      Ten: the strip on lines 17-26
        Step 5 is too light: lightness 75, target 51.1.
      Five: no strip found

    """
  with_files([("Five", gray), ("Ten", ten_step_gray)], scanned, () => {
    expect run_command(command) == CommandResult { stdout }
  })
}

test "four scans of a strip aren't taken for two of a scale twice as long" with scenarios {
  scanned = class_table([("Ana", numbered("", gray + gray + gray + gray))], "SAMPLE_ID")
  stdout = """
    Ana
      Five: the strip on lines 7-11
        Left out, as it was repeated by the strip on lines 22-26.
      Five: the strip on lines 12-16
        Left out, as it was repeated by the strip on lines 22-26.
      Five: the strip on lines 17-21
        Left out, as it was repeated by the strip on lines 22-26.
      Five: the strip on lines 22-26
        No step is too light, too dark or too dull.
      Ten: no strip found

    """
  with_files([("Ten", ten_step_gray), ("Five", gray)], scanned, () => {
    expect run_command(command) == CommandResult { stdout }
  })
}

test "a pass goes by its own numbers, though an earlier one has an empty name" with scenarios {
  backward = "A4 72.5, A3 55, A2 37.5, A1 20"
  skipping = "A2 37.5, A4 72.5, A5 90"
  scanned = class_table([
    ("Ana", gray_rows("\"\" 90, {backward}, A5 90, {backward}")),
    ("Ben", gray_rows("\"\" 20, {skipping}, A1 20, {skipping}")),
  ])
  stdout = """
    Ana
      Five: the strip on lines 7-11
        Left out, as it was scanned backward, and repeated by the strip on lines 12-16.
      Five: the strip on lines 12-16
        Reversed, as it was scanned backward (average difference 0.00, not 42.00).
        No step is too light, too dark or too dull.
      Four: no strip found

    Ben
      Four: the strip on lines 17-24
        Not graded: it has 8 patches for 4 steps. Scan it again.
        If this is several strips, put the line "# swatch: strip" above each.
      Five: no strip found

    """
  with_files([("Five", gray), ("Four", gray_rows("20, 43.3, 66.7, 90"))], scanned, () => {
    expect run_command(command) == CommandResult { exit_code: 1, stdout }
    kept = labeled([("Ana", numbered("A", gray))]).join("\n")
    expect read_file("fixed")?.contains(kept) == true
  })
}

test "beside a Paper row, a scan and one that counts back are still two" with scenarios {
  (third, remark) = each(("55", "Left out"), ("65", "One of 2 strips"))
  scanned = class_table([
    ("Cy", numbered("A", gray)),
    ("Cy", gray_rows("A5 90, A4 72.5, A3 {third}, A2 37.5, A1 20")),
    ("Studio", gray_rows("Paper 95")),
  ])
  with_files([("Peak", gray + gray.reversed()), ("Five", gray)], scanned, () => {
    outcome = run_for("Cy")
    expect outcome.exit_code == 0 and outcome.stdout.contains(remark)
    expect outcome.stdout.ends_with("Peak: no strip found\n")
  })
}

test "a pass isn't divided again" with scenarios {
  (low, high) = (gray_rows("30, 40"), gray_rows("50, 60"))
  scanned = class_table([("Ana", numbered("", high + low + high + low))], "SAMPLE_ID")
  stdout = """
    Ana
      Four: the strip on lines 7-10
        Left out, as it was scanned backward, and repeated by the strip on lines 11-14.
      Four: the strip on lines 11-14
        Reversed, as it was scanned backward (average difference 10.00, not 20.00).
        Step 1 is too light: lightness 40, target 30.
        Step 2 is too dark: lightness 30, target 40.
        Step 3 is too light: lightness 60, target 50.
        Step 4 is too dark: lightness 50, target 60.
      Low: no strip found
      High: no strip found

    """
  with_files([("Four", low + high), ("Low", low), ("High", high)], scanned, () => {
    expect run_command(command) == CommandResult { stdout }
  })
}
