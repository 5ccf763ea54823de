// swatch ASSIGNMENT MEASUREMENTS --out FILE
import cli
import io
import system
import unix { Stderr }
import ./agreement
import ./assignment
import ./cgats { Document, Problem }
import ./corrected
import ./encoding { Encoding }
import ./grading { Tolerance, Tolerances }
import ./report { Audience }
import ./reviewing
import ./scans
import ./strips

// Compares students' painted scales, as a color meter measured them, with their targets.
data Options {
  assignment: cli.File,
  measurements: cli.File,
  out: cli.File,             // where to write the corrected measurements
  lightness: Tolerance = 3,  // how much lighter or darker than its target a step may be
  chroma: Tolerance = 5,     // how much duller than its target a step may be
  student: Text?,            // print only this student's report; --out still holds the whole class
}

Options is cli.Cli {
  assignment as "ASSIGNMENT",
  measurements as "MEASUREMENTS",
  out as "-o --out FILE",
  lightness as "--lightness UNITS",
  chroma as "--chroma UNITS",
  student as "--student NAME"
}

fn Options.audience(self) -> Audience {
  if @student is some(name) { :student(name) } else { :class }
}

// Only `run` changes a file, and only by io.save, which its claims are about.
claim never uses files except [run]

// Ends the run, with a message for the user.
type Failure { message: Text }

fn located(file: cli.File, problem: Problem) -> Failure {
  Failure { message: "{file.text()}:{problem.line}: {problem.message}" }
}

fn read_document(file: cli.File) -> (Document, Encoding) {
  bytes = io.read(file.path()) catch e { fail Failure { message: "{e}" } }
  (text, written_in) = encoding.decode(bytes)
    else fail Failure { message: "{file.text()} isn't text in UTF-8 or Latin-1" }

  document = cgats.parse(text) catch problem { fail located(file, problem) }
  (document, written_in)
}

fn check_out_is_no_input(options: Options) {
  for input in [options.assignment, options.measurements] {
    is_input = io.is_same_file(options.out.path(), input.path()) catch e {
      fail Failure { message: "{e}" }
    }

    if is_input {
      fail Failure { message: "--out would overwrite {input.text()}" }
    }
  }
}

fn print_notices(notices: Str) {
  claim if succeeds and not notices.is_empty() {
    last Stderr.write(printed) returned :done and printed == notices.bytes
  }

  if not notices.is_empty() and Stderr.write(notices) is :failed(_) {
    fail Failure { message: "the other corrections couldn't be told, so nothing was saved" }
  }
}

// Returns whether every strip in the report could be graded.
fn run(options: Options) -> Bool {
  // No correction is saved unless the report that tells of it has been printed.
  claim before io.save(_, _, _) { io.write_stdout returned _ }

  // The only file written is --out, once the system has said that it's neither input.
  claim never uses files except [files.read, io.save]
  claim before io.save(_, _, _) { check_out_is_no_input returned _ }
  claim before io.save(out, _, _) {
    out == options.out.path()
      and any io.is_same_file(first, second) returned is_same {
        first == out and second == options.assignment.path() and not is_same
      }
      and any io.is_same_file(first, second) returned is_same {
        first == out and second == options.measurements.path() and not is_same
      }
  }

  // What's saved and what was printed are made from the same scans, of the meter's file.
  claim before io.save(_, saved, _) {
    last read_document(file) returned (document, written_as)
      and file.path() == options.measurements.path()
      and last strips.read_strips(divided) returned strips_read
      and divided == document
      and last reviewing.review(given_scales, given_strips) returned all
      and given_strips == strips_read
      and scans.are_from(all, document)
      and saved == encoding.encode(corrected.write(document, all), written_as)
      and last io.write_stdout(printed) returned _
      and printed == report.write(
        given_scales,
        all,
        Tolerances { lightness: options.lightness, chroma: options.chroma },
        options.audience(),
      )
      and last print_notices(notices) returned _
      and notices == report.write_notices(all, options.audience())
  }

  // The strips are compared with the assignment's scales.
  claim before reviewing.review(given_scales, _) {
    last assignment.read_scales(source) returned scales_read
      and given_scales == scales_read
      and any read_document(file) returned (document, _) {
        file.path() == options.assignment.path() and document == source
      }
  }

  check_out_is_no_input(options)
  (targets, _) = read_document(options.assignment)
  scales = assignment.read_scales(targets) catch problem {
    fail located(options.assignment, problem)
  }

  (measured, written_in) = read_document(options.measurements)
  found = strips.read_strips(measured) catch problem { fail located(options.measurements, problem) }
  reviewed = reviewing.review(scales, found)
  proof agreement.scans_are_from_file(measured, found, reviewed)

  audience = options.audience()
  if audience is :student(name) and not reviewed.any(scan => audience.sees(scan)) {
    fail Failure { message: "no student named {name} in {options.measurements.text()}" }
  }

  allowed = Tolerances { lightness: options.lightness, chroma: options.chroma }
  io.write_stdout(report.write(scales, reviewed, allowed, audience)) catch e {
    fail Failure { message: "the report is incomplete, so nothing was saved: {e}" }
  }

  print_notices(report.write_notices(reviewed, audience))

  contents = encoding.encode(corrected.write(measured, reviewed), written_in)
  io.save(options.out.path(), contents) catch e {
    fail Failure { message: "the corrected file couldn't be saved: {e}" }
  }

  reviewed.all(scan => scan.is_matched() or not audience.sees(scan))
}

fn main() -> u8 {
  options = cli.read<Options>("swatch") catch e { return cli.report(e) }
  is_all_graded = run(options) catch failure {
    return io.report(2, "swatch: {system.unquoted_line(failure.message)}")
  }

  if is_all_graded { 0 } else { 1 }
}
