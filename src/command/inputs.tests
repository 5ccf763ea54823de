// Reading the two inputs, and refusing those that can't be used.
import server/scenarios { CommandResult, read_file, read_file_bytes, run_command, write_file }
import ./setup {
  class, command, five_step_red, five_step_scales, gray, lighter_gray, measured, meter_table,
  refusal, repainted, three_step_scales, with_files,
}

// A table with no column of names, under this keyword line, which is its second.
fn under_keyword(line: Str, colors: [Text]) -> Text {
  meter_table("", colors).replace("CGATS.17\n", "CGATS.17\n{line}\n")
}

test "a file that can't be used is named, with the line at fault" with scenarios {
  with_files(three_step_scales, measured("Ana A1 20 0 0\nAna A2 ? 0 0"), () => {
    expect run_command(command)
      == refusal("scans:4: LAB_L is ?, which isn't a number from -1000 to 1000")
    expect run_command(command.replace("targets", "nothing"))
      == refusal("\"nothing\": no such file or folder")
    expect read_file("fixed") is none
  })
}

test "a refusal names the input at fault, and leaves an earlier output alone" with scenarios {
  with_files(three_step_scales, class.trim_suffix("END_DATA\n"), () => {
    write_file("fixed", "earlier")
    expect run_command(command) == refusal("scans:11: the file ends where END_DATA is expected")
    write_file("targets", class)
    expect run_command(command) == refusal("targets:3: the target has no SCALE name")
    expect read_file("fixed") == "earlier"
  })
}

test "a name whose number would be read as a comment is refused, in either input" with scenarios {
  advice = "would be read as a comment, so put the name in quotes"
  scanned =
    under_keyword("STUDENT Student #1", gray) + under_keyword("STUDENT Student #2", lighter_gray)
  with_files(five_step_scales, scanned, () => {
    expect run_command(command) == refusal("scans:2: #1 {advice}")
    write_file("targets", under_keyword("SCALE Gray #2", gray))
    expect run_command(command) == refusal("targets:2: #2 {advice}")
    expect read_file("fixed") is none
  })
}

test "in quotes, Student #1 and Student #2 are two, and comments stay comments" with scenarios {
  scanned = under_keyword(`STUDENT "Student #1"`, gray)
    + under_keyword(`STUDENT "Student #2" #2nd period`, lighter_gray)
    + under_keyword("STUDENT Ana # 2 tries", repainted(five_step_red, 4, "75 13.42 15.238"))
  stdout = """
    Student #1
      Gray: the strip on lines 8-12
        No step is too light, too dark or too dull.
      Red: no strip found

    Student #2
      Gray: the strip on lines 21-25
        No step is too light, too dark or too dull.
      Red: no strip found

    Ana
      Red: the strip on lines 34-38
        Step 4 is too dull: chroma 20.31, target 27.78.
      Gray: no strip found

    """
  with_files(five_step_scales, scanned, () => {
    expect run_command(command) == CommandResult { stdout }
  })
}

test "a Latin-1 file keeps its bytes, and a UTF-16 one is refused" with scenarios {
  latin1 = concat(["STUDENT Zo", [0xeb], "\n", measured(`"" 1 50 0 0`)])
  with_files(three_step_scales, latin1, () => {
    expect run_command(command).stdout.starts_with("Zoë\n")
    expect read_file_bytes("fixed") == latin1
    write_file("scans", [0xff, 0xfe, 'C', 0])
    expect run_command(command) == refusal("scans isn't text in UTF-8 or Latin-1")
  })
}

test "students keep their names and scans when UTF-8 and Latin-1 files are joined" with scenarios {
  strip = measured(`"" 1 20 0 0` + "\n" + `"" 2 50 0 0` + "\n" + `"" 3 80 0 0`)
  utf8 = "\u{feff}STUDENT Zoë\n{strip}\u{feff}STUDENT Ana\n{strip}"
  with_files(three_step_scales, concat(["STUDENT Jos", [0xe9], "\n", strip, utf8]), () => {
    expect run_command(command).stdout.lines().filter(line => not line.starts_with(" "))
      == ["José", "", "Zoë", "", "Ana"]
    expect read_file("fixed") == "STUDENT José\n{strip}STUDENT Zoë\n{strip}STUDENT Ana\n{strip}"
  })
}
