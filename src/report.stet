// Words the results for each student.
import printf
import ./assignment { Scale }
import ./color { rounded }
import ./grading { Fault, Tolerances }
import ./matching { Direction, Fit }
import ./patches { Patch }
import ./scans { Scan }
import ./strips { Strip }

fn describe(strip: Strip) -> Text {
  name = if strip.labels.strip.is_empty() { "strip" } else { "strip {strip.labels.strip}" }
  "{name} on {strip.line_range()}"
}

fn fault_text(fault: Fault, target: Patch, painted: Patch) -> Text {
  lightness = "lightness {painted.written_lightness}, target {target.written_lightness}"
  match fault {
    :too_light => "too light: {lightness}"
    :too_dark => "too dark: {lightness}"
    :too_dull => {
      "too dull: chroma {rounded(painted.color.chroma())}, target {rounded(target.color.chroma())}"
    }
  }
}

fn grade_lines(scale: Scale, scan: Scan, allowed: Tolerances) -> List<Text> {
  require scale.steps.size == scan.strip.patches.size

  var lines = List<Text>()
  for step, target in scale.steps {
    painted = scan.patch_for(step)
    for fault in grading.faults(target.color, painted.color, allowed) {
      lines.push("Step {step + 1} is {fault_text(fault, target, painted)}.")
    }
  }

  if lines.is_empty() { ["No step is too light, too dark or too dull."] } else { lines }
}

fn direction_lines(fit: Fit, direction: Direction) -> List<Text> {
  chosen = "average difference {rounded(fit.average)}"
  match direction {
    :as_scanned => []
    :reversed(forward) => [
      "Reversed, as it was scanned backward ({chosen}, not {rounded(forward)}).",
    ]
    :doubtful(backward) => [
      "Left as scanned ({chosen}), but check its direction (backward, {rounded(backward)}).",
    ]
  }
}

fn patch_count(strip: Strip) -> Text { strip.patches.size.with_noun("patch", "patches") }

fn unrecognized_line(strip: Strip) -> Text {
  if strip.labels.scale.is_empty() {
    "Not graded: with {patch_count(strip)}, it looks like no scale. Give it a SCALE label."
  } else {
    "Not graded: the assignment has no scale named {strip.labels.scale}."
  }
}

fn scan_lines(scales: [Scale], scan: Scan, allowed: Tolerances) -> List<Text> {
  (title, details): (Text, List<Text>) = match scan.verdict {
    :matched(fit, direction) => {
      scale = scales[fit.scale]
      (scale.name, direction_lines(fit, direction) + grade_lines(scale, scan, allowed))
    }
    :miscounted(index) => {
      scale = scales[index]
      steps = scale.steps.size.with_noun("step", "steps")
      (scale.name, ["Not graded: it has {patch_count(scan.strip)} for {steps}. Scan it again."])
    }
    :unrecognized => ("Unknown scale", [unrecognized_line(scan.strip)])
  }

  ["  {title}: {describe(scan.strip)}"] + details.map(line => "    {line}")
}

// `own` has the positions of one student's scans.
fn student_lines(scales: [Scale], all: [Scan], own: [Int], allowed: Tolerances) -> List<Text> {
  name = all[own[0]].strip.labels.student
  var lines: List<Text> = [if name.is_empty() { "Unnamed student" } else { name }]
  for at in own { lines.append(scan_lines(scales, all[at], allowed)) }
  for index, scale in scales {
    if not own.any(at => all[at].is_of(index)) { lines.push("  {scale.name}: no strip found") }
  }

  lines
}

// Students, and each one's strips, come in the order of the file.
pub fn write(scales: [Scale], all: [Scan], allowed: Tolerances) -> Text {
  var by_student = Map<Text, List<Int>>()
  for at, scan in all { by_student.get_or_insert(scan.student_key(), []).push(at) }

  var text = ""
  for _, own in by_student {
    if not text.is_empty() { text.add("\n") }
    for line in student_lines(scales, all, own, allowed) {
      text.add("{printf.replace_control_chars(line)}\n")
    }
  }

  text
}
