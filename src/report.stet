// Words the results for each student.
import printf
import unicode
import ./assignment { Scale }
import ./color { Lab, rounded }
import ./doubling { Doubled }
import ./grading { Fault, Tolerances }
import ./matching { Direction, Fit }
import ./patches { Patch }
import ./repeats { Owner }
import ./scans { Scan }
import ./strips { Strip }

const no_faults = "No step is too light, too dark or too dull."
const how_to_mark = `If this is several strips, put the line "# swatch: strip" above each.`

// Whom a report is for.
pub type Audience = class | student(name: Text)

pub fn Audience.sees(self, scan: Scan) -> Bool {
  // No name finds a strip that has no STUDENT label.
  claim if scan.strip.labels.student.is_empty() { result == (self is :class) }

  match self {
    :class => true
    :student(name) => scan.student_key() == unicode.name_key(name) and not scan.is_unnamed()
  }
}

fn describe(strip: Strip) -> Text {
  name = if strip.labels.strip.is_empty() { "the strip" } else { "strip {strip.labels.strip}" }
  "{name} on {strip.line_range()}"
}

fn fault_text(fault: Fault, target: Patch, painted: Patch) -> Text {
  lightness = "lightness {painted.written_lightness}, target {target.written_lightness}"
  match fault {
    :too_light => "too light: {lightness}"
    :too_dark => "too dark: {lightness}"
    :too_dull => {
      "too dull: chroma {painted.color.rounded_chroma()}, target {target.color.rounded_chroma()}"
    }
  }
}

spec fn has_fault(target: Lab, painted: Lab, fault: Fault, allowed: Tolerances) -> Bool {
  match fault {
    :too_light => painted.lightness > target.lightness + allowed.lightness
    :too_dark => painted.lightness < target.lightness - allowed.lightness
    :too_dull => painted.chroma() < target.chroma() - allowed.chroma
  }
}

// Students count steps from 1.
spec fn tells_fault(line: Str, step: Int, fault: Fault) -> Bool {
  opaque
  match fault {
    :too_light => line.starts_with("Step {step + 1} is too light: ")
    :too_dark => line.starts_with("Step {step + 1} is too dark: ")
    :too_dull => line.starts_with("Step {step + 1} is too dull: ")
  }
}

fn step_lines(step: Int, target: Patch, painted: Patch, allowed: Tolerances) -> List<Text> {
  claim every fault: Fault {
    if has_fault(target.color, painted.color, fault, allowed) {
      any line in result { tells_fault(line, step, fault) }
    }
  }

  claim every line in result {
    any fault: Fault {
      has_fault(target.color, painted.color, fault, allowed) and tells_fault(line, step, fault)
    }
  }

  faults = grading.faults(target.color, painted.color, allowed)
  faults.map(fault => "Step {step + 1} is {fault_text(fault, target, painted)}.")
}

fn grade_lines(scale: Scale, scan: Scan, allowed: Tolerances) -> List<Text> {
  require scale.steps.size == scan.strip.patches.size

  // Each fault of the patch that was painted for a step is told.
  claim every step, target in scale.steps {
    every fault: Fault {
      if has_fault(target.color, scan.painted()[step].color, fault, allowed) {
        any line in result { tells_fault(line, step, fault) }
      }
    }
  }

  // Nothing else is.
  claim result == [no_faults] or every line in result {
    any step, target in scale.steps {
      any fault: Fault {
        has_fault(target.color, scan.painted()[step].color, fault, allowed)
          and tells_fault(line, step, fault)
      }
    }
  }

  var lines = List<Text>()
  for step, target in scale.steps {
    lines.append(step_lines(step, target, scan.patch_for(step), allowed))
  }

  if lines.is_empty() { [no_faults] } else { lines }
}

fn direction_lines(fit: Fit, direction: Direction) -> List<Text> {
  chosen = "average difference {rounded(fit.average)}"
  match direction {
    :as_scanned => []
    :reversed(forward) => [
      "Reversed, as it was scanned backward ({chosen}, not {rounded(forward)}).",
    ]
    :doubtful(backward) => [
      "Left as scanned ({chosen}), but check its direction (backward, {rounded(backward)}).",
    ]
  }
}

spec fn direction_remarks(scan: Scan) -> Int {
  if scan.verdict is :matched(_, :reversed(_) | :doubtful(_)) { 1 } else { 0 }
}

fn patch_count(strip: Strip) -> Text { strip.patches.size.with_noun("patch", "patches") }

fn read_again(doubled: Doubled) -> Text { "patch {doubled.number} was read more than once" }

fn unrecognized_line(strip: Strip) -> Text {
  if not strip.labels.scale.is_empty() {
    "Not graded: the assignment has no scale named {strip.labels.scale}."
  } else if strip.names.doubled is some(doubled) {
    "Not graded: {read_again(doubled)}. Scan it again."
  } else {
    "Not graded: with {patch_count(strip)}, it looks like no scale. Give it a SCALE label."
  }
}

fn miscounted_line(scale: Scale, strip: Strip, has_graded_scan: Bool) -> Text {
  steps = scale.steps.size.with_noun("step", "steps")
  advice = if has_graded_scan { "Another scan of this scale was graded." } else { "Scan it again." }
  if strip.names.doubled is some(doubled) { return "Not graded: {read_again(doubled)}. {advice}" }
  "Not graded: it has {patch_count(strip)} for {steps}. {advice}"
}

// A run that's just one patch too long is likelier to be a miscount.
fn long_run_lines(scales: [Scale], scan: Scan) -> List<Text> {
  is_long = scales.all(scale => scan.strip.patches.size - scale.steps.size >= 2)
  if scan.kind is :unmatched_run and is_long { [how_to_mark] } else { [] }
}

fn repeat_line(scan: Scan, later: Scan) -> Text {
  way = if scan.is_reversed() { "scanned backward, and " } else { "" }
  "Left out, as it was {way}repeated by {describe(later.strip)}."
}

// For each scale, the scans under one student's heading that are graded against it: how many there
// are, and whose. Only unnamed scans can have several owners.
type Graded { counts: List<Int>, owners: List<Set<Owner>> }

fn graded_among(scales: [Scale], all: [Scan], own: [Int]) -> Graded {
  by_scale = List.filled_by(scales.size, scale => {
    own.filter(at => all[at].scale() == scale and all[at].is_graded())
  })

  Graded {
    counts: by_scale.map(graded => graded.size),
    owners: by_scale.map(graded => Set.of(graded.map(at => all[at].owner()))),
  }
}

fn detail_lines(
  scales: [Scale],
  all: [Scan],
  scan: Scan,
  graded: Graded,
  allowed: Tolerances,
) -> List<Text> {
  claim result.size > 0
  claim if scan.replaced_by is not none {
    result[0].starts_with("Left out, ")
  } else if scan.verdict is :matched(_, :reversed(_)) {
    result[0].starts_with("Reversed, ")
  } else if scan.verdict is not :matched(_, _) {
    result[0].starts_with("Not graded: ")
      and if scan.kind is :unmatched_run
          and every scale in scales { scan.strip.patches.size >= scale.steps.size + 2 } {
            result[1..] == [how_to_mark]
          } else {
            result.size == 1
          }
  }

  claim if scan.is_graded() and scan.kind is :piece(run_lines) {
    result.get(direction_remarks(scan)) is some(line)
      and line == "Found by its colors in {run_lines}."
  }

  claim if scan.replaced_by is none and scan.verdict is :matched(fit, _) {
    grades = grade_lines(scales[fit.scale], scan, allowed)
    grades.size <= result.size and result[result.size - grades.size..] == grades
  }

  if scan.replaced_by is some(later) { return [repeat_line(scan, all[later])] }

  match scan.verdict {
    :matched(fit, direction) => {
      var lines = direction_lines(fit, direction)
      if scan.kind is :piece(run_lines) { lines.push("Found by its colors in {run_lines}.") }
      count = graded.counts[fit.scale]
      if count > 1 {
        why = if scan.is_unnamed() { "may be different work" } else { "differ" }
        lines.push("One of {count} strips for this scale that {why}, so each is kept.")
      }

      lines + grade_lines(scales[fit.scale], scan, allowed)
    }
    :miscounted(scale) => {
      has_graded_scan = graded.owners[scale].has(scan.owner())
      [miscounted_line(scales[scale], scan.strip, has_graded_scan)] + long_run_lines(scales, scan)
    }
    :unrecognized => [unrecognized_line(scan.strip)] + long_run_lines(scales, scan)
  }
}

// The line says so, if the scan was left out, reversed or not graded.
spec fn tells_outcome(line: Str, scan: Scan) -> Bool {
  if scan.replaced_by is not none {
    line.starts_with("    Left out, ")
  } else if scan.verdict is :matched(_, :reversed(_)) {
    line.starts_with("    Reversed, ")
  } else if scan.verdict is not :matched(_, _) {
    line.starts_with("    Not graded: ")
  } else {
    true
  }
}

// One line gives the scan's place in the meter's file, and the next tells what became of it. If
// it's graded and was found by its colors, that comes after any remark on its direction.
pub spec fn tells_of(lines: [Text], scan: Scan) -> Bool {
  any at in 1..lines.size {
    is_heading(lines[at - 1], scan.strip)
      and tells_outcome(lines[at], scan)
      and if scan.is_graded() and scan.kind is :piece(run_lines) {
        lines.get(at + direction_remarks(scan)) is some(line)
          and line == "    Found by its colors in {run_lines}."
      }
  }
}

spec fn is_heading(line: Str, strip: Strip) -> Bool {
  if strip.patches.is_empty() { return false }
  names_lines(line, strip.patches[0].row.line, strip.patches[strip.patches.size - 1].row.line)
}

pub spec fn names_lines(line: Str, first: Int, last: Int) -> Bool {
  if first == last {
    line.ends_with("line {first}")
  } else {
    line.ends_with("lines {first}-{last}")
  }
}

fn scan_lines(
  scales: [Scale],
  all: [Scan],
  scan: Scan,
  graded: Graded,
  allowed: Tolerances,
) -> List<Text> {
  claim tells_of(result, scan)

  title = if scan.scale() is some(scale) { scales[scale].name } else { "Unknown scale" }
  var lines: List<Text> = ["  {title}: {describe(scan.strip)}"]
  lines.append(detail_lines(scales, all, scan, graded, allowed).map(line => "    {line}"))
  lines
}

// `own` has the positions of one student's scans.
fn student_lines(scales: [Scale], all: [Scan], own: [Int], allowed: Tolerances) -> List<Text> {
  claim every at, scan in all {
    if own.has(at) { tells_of(result, scan) }
  }

  claim every line in result[1..] {
    line.ends_with(": no strip found") or any at in own {
      scan_lines(scales, all, all[at], graded_among(scales, all, own), allowed).has(line)
    }
  }

  graded = graded_among(scales, all, own)
  name = all[own[0]].strip.labels.student
  var lines: List<Text> = [if name.is_empty() { "Unnamed student" } else { name }]
  for done, at in own {
    invariant every index, scan in all {
      if own[..done].has(index) { tells_of(lines, scan) }
    }

    lines.append(scan_lines(scales, all, all[at], graded, allowed))
  }

  var missing = List<Text>()
  for index, scale in scales {
    if not own.any(at => all[at].scale() == index) {
      missing.push("  {scale.name}: no strip found")
    }
  }

  lines + missing
}

// The positions of the scans whose STUDENT label has this key.
spec fn positions_of(all: [Scan], key: Str) -> [Int] {
  claim every at in result {
    0 <= at < all.size and unicode.name_key(all[at].strip.labels.student) == key
  }

  claim result.size <= all.size

  last = all.last() else return []
  earlier = positions_of(all[..all.size - 1], key)
  if unicode.name_key(last.strip.labels.student) == key {
    earlier + [all.size - 1]
  } else {
    earlier
  }
}

spec fn has_part(lines: [Text], part: [Text]) -> Bool {
  any start in 0..=lines.size - part.size { lines[start..start + part.size] == part }
}

// Students, and each one's strips, come in the order of the file.
pub fn all_lines(
  scales: [Scale],
  all: [Scan],
  allowed: Tolerances,
  audience: Audience,
) -> List<Text> {
  claim every scan in all {
    if audience.sees(scan) { tells_of(result, scan) }
  }

  // Each student's part is there whole, and is all that their own report has.
  claim every scan in all {
    if audience.sees(scan) {
      part = student_lines(scales, all, positions_of(all, scan.student_key()), allowed)
      if audience is :class { has_part(result, part) } else { result == part }
    }
  }

  groups = by_student(all, audience)
  var lines = List<Text>()
  for done, own in groups {
    invariant every index, scan in all {
      every group in 0..done {
        if groups[group].has(index) { tells_of(lines, scan) }
      }
    }

    invariant every group in 0..done {
      has_part(lines, student_lines(scales, all, groups[group], allowed))
    }

    invariant if done == 0 { lines.is_empty() }
    invariant if done == 1 { lines == student_lines(scales, all, groups[0], allowed) }

    if done > 0 { lines.push("") }
    lines.append(student_lines(scales, all, own, allowed))
  }

  lines
}

// For each student in the audience, returns the positions of their scans.
fn by_student(all: [Scan], audience: Audience) -> List<List<Int>> {
  claim every at, scan in all {
    if audience.sees(scan) {
      any own in result { own.has(at) }
    }
  }

  claim every scan in all {
    if audience.sees(scan) {
      any own in result { own == positions_of(all, scan.student_key()) }
    }
  }

  claim if audience is :student(_) { result.size <= 1 }

  var found = Map<Text, List<Int>>()
  for at, scan in all {
    invariant every other in all {
      if audience.sees(other) {
        (found.get(other.student_key()) else []) == positions_of(all[..at], other.student_key())
      }
    }

    invariant if audience is :student(name) {
      found.size == if found.has(unicode.name_key(name)) { 1 } else { 0 }
    }

    invariant every done in 0..at {
      if audience.sees(all[done]) {
        found.get(all[done].student_key()) is some(own) and own.has(done)
      }
    }

    if audience.sees(scan) { found.get_or_insert(scan.student_key(), []).push(at) }
  }

  found.values()
}

// A student's own report is their whole part of the class's, word for word. Below their name, each
// line is about a scan with their label, or a scale that they have no strip for.
pub proof fn own_report_is_own_part(scales: [Scale], all: [Scan], allowed: Tolerances, name: Text) {
  spec key = unicode.name_key(name)

  require not key.is_empty()
  require any scan in all { unicode.name_key(scan.strip.labels.student) == key }

  claim if all_lines(scales, all, allowed, :student(name)) returns own
      and all_lines(scales, all, allowed, :class) returns whole {
    own == student_lines(scales, all, positions_of(all, key), allowed) and has_part(whole, own)
  }

  claim if all_lines(scales, all, allowed, :student(name)) returns own
      and graded_among(scales, all, positions_of(all, key)) returns graded {
    every line in own[1..] {
      line.ends_with(": no strip found") or any scan in all {
        unicode.name_key(scan.strip.labels.student) == key
          and scan_lines(scales, all, scan, graded, allowed).has(line)
      }
    }
  }
}

fn printable(lines: [Text]) -> Text {
  claim result == lines.flat_map(line => "{printf.replace_control_chars(line)}\n".bytes)

  var text = ""
  for line in lines { text.add("{printf.replace_control_chars(line)}\n") }
  text
}

pub fn write(scales: [Scale], all: [Scan], allowed: Tolerances, audience: Audience) -> Text {
  claim result == all_lines(scales, all, allowed, audience)
    .flat_map(line => "{printf.replace_control_chars(line)}\n".bytes)

  printable(all_lines(scales, all, allowed, audience))
}

// The line says that the scan was left out or reversed, as it was, and ends with its place.
spec fn is_notice_of(line: Str, scan: Scan) -> Bool {
  is_heading(line, scan.strip)
    and if scan.replaced_by is not none {
      line.starts_with("swatch: left out ")
    } else {
      scan.verdict is :matched(_, :reversed(_)) and line.starts_with("swatch: reversed ")
    }
}

// Says that the scan was left out or reversed, and nothing of how well it was painted.
fn notice(scan: Scan) -> Text? {
  claim if result is some(line) { is_notice_of(line, scan) }

  if scan.replaced_by is none and not scan.is_reversed() { return none }
  change = if scan.replaced_by is none { "reversed" } else { "left out as a repeat" }
  name = if scan.is_unnamed() { "an unnamed student" } else { scan.strip.labels.student }
  "swatch: {change} for {name}: {describe(scan.strip)}"
}

// The file is corrected for the whole class, whoever the report is for. These lines tell of the
// corrections that the report doesn't.
pub fn notices(all: [Scan], audience: Audience) -> List<Text> {
  claim every scan in all {
    if scan.replaced_by is not none or scan.verdict is :matched(_, :reversed(_)) {
      audience.sees(scan) or any line in result { is_notice_of(line, scan) }
    }
  }

  claim if audience is :class { result.is_empty() }

  all.filter_map(scan => if audience.sees(scan) { none } else { notice(scan) })
}

pub fn write_notices(all: [Scan], audience: Audience) -> Text {
  claim result
    == notices(all, audience).flat_map(line => "{printf.replace_control_chars(line)}\n".bytes)

  printable(notices(all, audience))
}
