// What patch names say about a strip.
import server/scenarios { CommandResult, read_file, run_command }
import ./setup { command, four_step_gray, gray, gray_and_red, meter_table, named, red, with_files }

test "letters along a strip are its patch numbers" with scenarios {
  ana = named("A1 B1 C1 D1 E1 D2 C2 B2 A2", gray + red.reversed())
  ben = named("1a 1b 1d 1e 2a 2b 2c 2d", gray[..2] + gray[3..] + red)
  scanned = meter_table("SAMPLE_NAME", ana, "Ana") + meter_table("SAMPLE_LOC", ben, "Ben")
  stdout = """
    Ana
      Gray: strip 1 on lines 8-12
        No step is too light, too dark or too dull.
      Red: strip 2 on lines 13-16
        Reversed, as it was scanned backward (average difference 0.00, not 31.04).
        No step is too light, too dark or too dull.
      Four: no strip found

    Ben
      Gray: strip 1 on lines 25-28
        Not graded: it has 4 patches for 5 steps. Scan it again.
      Red: strip 2 on lines 29-32
        No step is too light, too dark or too dull.
      Four: no strip found

    """
  with_files(gray_and_red + [("Four", four_step_gray)], scanned, () => {
    expect run_command(command) == CommandResult { exit_code: 1, stdout }
    expect read_file("fixed")?.contains("A2 45 60 35\nB2 58 44 26\nC2 71 28 16\nD2 85 12 7") == true
  })
}
