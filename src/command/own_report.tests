// One student's report, from --student.
import server/scenarios { CommandResult, read_file, run_command, write_file }
import ../samples { numbered }
import ./setup {
  class, class_table, command, gray, gray_and_red, meter_table, named, red, refusal, repainted,
  run_for, three_step_scales, with_files,
}

const unlabeled = meter_table("SAMPLE_NAME", numbered("A", gray))

test "a student's own report has only their part, and the file has the whole class" with scenarios {
  scanned = class_table([
    ("Ben", numbered("A", repainted(gray, 2, "30.10 0 0"))),
    ("Ana", numbered("A", repainted(gray, 3, "60.80 0 0").reversed())),
    ("Ana", numbered("B", repainted(red, 2, "58 36 15"))),
    ("Cy", numbered("B", red)),
  ])
  stdout = """
    Ana
      Gray: strip A on lines 12-16
        Reversed, as it was scanned backward (average difference 1.16, not 43.16).
        Step 3 is too light: lightness 60.80, target 55.
      Red: strip B on lines 17-20
        Step 2 is too dull: chroma 39.00, target 51.11.

    """
  with_files(gray_and_red, scanned, () => {
    expect run_for("Ana") == CommandResult { stdout }
    expect run_command("targets scans -o whole").exit_code == 0
    expect read_file("fixed") == read_file("whole")
  })
}

test "a student is found in every table, whatever the case and the spaces around" with scenarios {
  last = gray + repainted(red, 4, "80.25 12 7")
  scanned = meter_table("SAMPLE_NAME", numbered("A", repainted(gray, 1, "20.5 0 0")), "Ana Ruiz")
    + meter_table("SAMPLE_NAME", numbered("A", repainted(gray, 4, "80 0 0")), "Ana")
    + meter_table("SAMPLE_NAME", named("A1 A2 A3 A4 A5 B1 B2 B3 B4", last), "ANA RUIZ")
  stdout = """
    Ana Ruiz
      Gray: strip A on lines 8-12
        Left out, as it was repeated by strip A on lines 34-38.
      Gray: strip A on lines 34-38
        No step is too light, too dark or too dull.
      Red: strip B on lines 39-42
        Step 4 is too dark: lightness 80.25, target 85.

    """
  with_files(gray_and_red, scanned, () => {
    expect run_for(" ana ruiz ") == CommandResult { stdout }
  })
}

test "part of a name finds nobody, and nothing is saved" with scenarios {
  scanned = class_table([("Ana Ruiz", numbered("A", gray)), ("Ben", numbered("A", gray))])
  with_files(gray_and_red, scanned, () => {
    expect run_for("Ana") == refusal("no student named Ana in scans")
    expect read_file("fixed") is none
  })
}

test "no name finds the strips that have no STUDENT label" with scenarios {
  name = each("Unnamed student", "", " ")
  scanned = unlabeled + meter_table("SAMPLE_NAME", numbered("B", red), "Ben")
  with_files(gray_and_red, scanned, () => {
    expect run_for(name) == refusal("no student named {name} in scans")
    expect read_file("fixed") is none
  })
}

test "a student who's labeled Unnamed student gets only the strips with that label" with scenarios {
  stdout = """
    Unnamed student
      Red: strip B on lines 19-22
        No step is too light, too dark or too dull.
      Gray: no strip found

    """
  scanned = unlabeled + class_table([("Unnamed student", numbered("B", red))])
  with_files(gray_and_red, scanned, () => {
    expect run_for("Unnamed student") == CommandResult { stdout }
  })
}

test "only a student's own strips make their exit code 1" with scenarios {
  scanned = class_table([
    ("Ana", numbered("A", gray)),
    ("Ben", numbered("A", gray[..4])),
    ("Ben", numbered("B", red)),
  ])
  ana = """
    Ana
      Gray: strip A on lines 7-11
        No step is too light, too dark or too dull.
      Red: no strip found

    """
  ben = """
    Ben
      Gray: strip A on lines 12-15
        Not graded: it has 4 patches for 5 steps. Scan it again.
      Red: strip B on lines 16-19
        No step is too light, too dark or too dull.

    """
  with_files(gray_and_red, scanned, () => {
    expect run_for("Ana") == CommandResult { stdout: ana }
    expect run_for("ben") == CommandResult { exit_code: 1, stdout: ben }
    write_file("scans", scanned + class_table([("Cy", numbered("A", ["50 -60 60"]))]))
    expect run_for("Ana").exit_code == 0 and run_for("Cy").exit_code == 1
  })
}

test "options set the tolerances in a student's own report" with scenarios {
  scanned = class_table([
    ("Ana", numbered("B", repainted(red, 1, "35 60 35"))),
    ("Ben", numbered("A", gray[..1] + ["43.5 0 0", "61.01 0 0"] + gray[3..])),
    ("Ben", numbered("B", repainted(red, 3, "71 24 18"))),
  ])
  stdout = """
    Ben
      Gray: strip A on lines 11-15
        Step 3 is too light: lightness 61.01, target 55.
      Red: strip B on lines 16-19
        Step 3 is too dull: chroma 30.00, target 32.25.

    """
  with_files(gray_and_red, scanned, () => {
    expect run_command("{command} --student Ben --lightness 6 --chroma 2")
      == CommandResult { stdout }
  })
}

test "classmates' corrections are told on standard error, without their grades" with scenarios {
  ben = repainted(gray, 2, "30 0 0")
  scanned = class_table([
    ("Ben", numbered("A", ben.reversed())),
    ("Ana", numbered("A", gray)),
    ("Ben", numbered("A", ben)),
    ("", numbered("B", red.reversed())),
    ("Cy\u{1b}[2J", numbered("B", repainted(red, 2, "58 36 15").reversed())),
  ])
  stdout = """
    Ana
      Gray: strip A on lines 12-16
        No step is too light, too dark or too dull.
      Red: no strip found

    """
  stderr = """
    swatch: left out as a repeat for Ben: strip A on lines 7-11
    swatch: reversed for an unnamed student: strip B on lines 22-25
    swatch: reversed for Cy\u{fffd}[2J: strip B on lines 26-29

    """
  with_files(gray_and_red, scanned, () => {
    expect run_for("Ana") == CommandResult { stdout, stderr }
    expect run_command("targets scans -o whole").stderr == ""
    expect read_file("fixed") == read_file("whole")
    expect run_for("Zoe") == refusal("no student named Zoe in scans")
  })
}

test "a classmate's malformed row still has the file refused" with scenarios {
  scanned = class_table([
    ("Ana", numbered("A", gray)),
    ("Ben", numbered("A", repainted(gray, 3, "5x 0 0"))),
  ])
  with_files(gray_and_red, scanned, () => {
    expect run_for("Ana")
      == refusal("scans:14: LAB_L is 5x, which isn't a number from -1000 to 1000")
    expect read_file("fixed") is none
  })
}

test "the help describes --student, which still needs --out" with scenarios {
  with_files(three_step_scales, class, () => {
    expect run_command("--help").stdout.contains("--student NAME")
    outcome = run_command("targets scans --student Ana")
    expect outcome.exit_code == 2 and outcome.stdout == "" and outcome.stderr.contains("--out")
  })
}
