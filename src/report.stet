// Words the results for each student.
import printf
import ./assignment { Scale }
import ./color { rounded }
import ./grading { Fault, Tolerances }
import ./matching { Direction, Fit }
import ./patches { Patch }
import ./scans { Scan }
import ./strips { Strip }

fn describe(strip: Strip) -> Text {
  name = if strip.labels.strip.is_empty() { "the strip" } else { "strip {strip.labels.strip}" }
  "{name} on {strip.line_range()}"
}

fn fault_text(fault: Fault, target: Patch, painted: Patch) -> Text {
  lightness = "lightness {painted.written_lightness}, target {target.written_lightness}"
  match fault {
    :too_light => "too light: {lightness}"
    :too_dark => "too dark: {lightness}"
    :too_dull => {
      "too dull: chroma {rounded(painted.color.chroma())}, target {rounded(target.color.chroma())}"
    }
  }
}

fn grade_lines(scale: Scale, scan: Scan, allowed: Tolerances) -> List<Text> {
  require scale.steps.size == scan.strip.patches.size

  var lines = List<Text>()
  for step, target in scale.steps {
    painted = scan.patch_for(step)
    for fault in grading.faults(target.color, painted.color, allowed) {
      lines.push("Step {step + 1} is {fault_text(fault, target, painted)}.")
    }
  }

  if lines.is_empty() { ["No step is too light, too dark or too dull."] } else { lines }
}

fn direction_lines(fit: Fit, direction: Direction) -> List<Text> {
  chosen = "average difference {rounded(fit.average)}"
  match direction {
    :as_scanned => []
    :reversed(forward) => [
      "Reversed, as it was scanned backward ({chosen}, not {rounded(forward)}).",
    ]
    :doubtful(backward) => [
      "Left as scanned ({chosen}), but check its direction (backward, {rounded(backward)}).",
    ]
  }
}

fn patch_count(strip: Strip) -> Text { strip.patches.size.with_noun("patch", "patches") }

fn unrecognized_line(strip: Strip) -> Text {
  if strip.labels.scale.is_empty() {
    "Not graded: with {patch_count(strip)}, it looks like no scale. Give it a SCALE label."
  } else {
    "Not graded: the assignment has no scale named {strip.labels.scale}."
  }
}

fn miscounted_line(scale: Scale, strip: Strip, has_graded_scan: Bool) -> Text {
  steps = scale.steps.size.with_noun("step", "steps")
  advice = if has_graded_scan { "Another scan of this scale was graded." } else { "Scan it again." }
  "Not graded: it has {patch_count(strip)} for {steps}. {advice}"
}

fn repeat_line(scan: Scan, later: Scan) -> Text {
  way = if scan.is_reversed() { "scanned backward, and " } else { "" }
  "Left out, as it was {way}repeated by {describe(later.strip)}."
}

// `graded` has, for each scale, how many of this student's scans are graded against it.
fn detail_lines(
  scales: [Scale],
  all: [Scan],
  scan: Scan,
  graded: [Int],
  allowed: Tolerances,
) -> List<Text> {
  if scan.replaced_by is some(later) { return [repeat_line(scan, all[later])] }

  match scan.verdict {
    :matched(fit, direction) => {
      var lines = direction_lines(fit, direction)
      if graded[fit.scale] > 1 {
        lines.push("One of {graded[fit.scale]} strips for this scale that differ, so each is kept.")
      }

      lines + grade_lines(scales[fit.scale], scan, allowed)
    }
    :miscounted(scale) => [miscounted_line(scales[scale], scan.strip, graded[scale] > 0)]
    :unrecognized => [unrecognized_line(scan.strip)]
  }
}

// `own` has the positions of one student's scans.
fn student_lines(scales: [Scale], all: [Scan], own: [Int], allowed: Tolerances) -> List<Text> {
  graded = List.filled_by(scales.size, scale => {
    own.count(at => all[at].scale() == scale and all[at].is_graded())
  })

  name = all[own[0]].strip.labels.student
  var lines: List<Text> = [if name.is_empty() { "Unnamed student" } else { name }]
  for at in own {
    scan = all[at]
    title = if scan.scale() is some(scale) { scales[scale].name } else { "Unknown scale" }
    lines.push("  {title}: {describe(scan.strip)}")
    for line in detail_lines(scales, all, scan, graded, allowed) { lines.push("    {line}") }
  }

  for index, scale in scales {
    if not own.any(at => all[at].scale() == index) { lines.push("  {scale.name}: no strip found") }
  }

  lines
}

// Students, and each one's strips, come in the order of the file.
pub fn write(scales: [Scale], all: [Scan], allowed: Tolerances) -> Text {
  var by_student = Map<Text, List<Int>>()
  for at, scan in all { by_student.get_or_insert(scan.student_key(), []).push(at) }

  var text = ""
  for _, own in by_student {
    if not text.is_empty() { text.add("\n") }
    for line in student_lines(scales, all, own, allowed) {
      text.add("{printf.replace_control_chars(line)}\n")
    }
  }

  text
}
