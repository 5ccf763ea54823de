// A scan is a strip, with what was decided about it. The report and the corrected file are both
// made from the same scans, so they can't disagree.
import unicode
import ./assignment { Scale }
import ./cgats { Document }
import ./color { Lab, Units }
import ./cutting
import ./matching { Verdict }
import ./numbering
import ./patches { Patch }
import ./repeats { Owner, Reading }
import ./strips { Labels, Strip }

// A strip is only found by its colors if none of its patches is further than this from its step.
const piece_limit: Units = 20

// A run is a strip with no name, which its colors may show to be several.
pub type Kind =
  | ordinary                // It's a pass, a run that's matched whole, or a strip that's no run.
  | unmatched_run           // It matches no scale, and its colors give no one way to divide it.
  | piece(run_lines: Text)  // It was found in a run by its colors.

// `replaced_by` is the position of the later scan of the same paint that counts in its place.
pub data Scan { strip: Strip, verdict: Verdict, kind: Kind = :ordinary, replaced_by: Int? = none }

pub fn Scan.student_key(self) -> Text { unicode.name_key(@strip.labels.student) }

pub fn Scan.is_unnamed(self) -> Bool { @student_key().is_empty() }

pub fn Scan.owner(self) -> Owner {
  if @is_unnamed() {
    :unnamed(@strip.table_index, @strip.name_for_repeats())
  } else {
    :named(@student_key())
  }
}

pub fn Scan.is_reversed(self) -> Bool { @verdict is :matched(_, :reversed(_)) }

// Whether its rows differ in the corrected file, or have a comment above them there.
pub fn Scan.is_changed(self) -> Bool {
  @replaced_by is not none or @is_reversed() or @kind is :piece(_)
}

pub fn Scan.is_graded(self) -> Bool { @verdict is :matched(_, _) and @replaced_by is none }

// The scale that it's taken for an attempt at, whether or not it's graded.
pub fn Scan.scale(self) -> Int? {
  match @verdict {
    :matched(fit, _) => fit.scale
    :miscounted(likely) => likely
    :unrecognized => none
  }
}

// The patch that was painted for this step, counting from 0.
pub fn Scan.patch_for(self, step: Int) -> read Patch {
  require 0 <= step < @strip.patches.size

  @strip.patches[if @is_reversed() { @strip.patches.size - 1 - step } else { step }]
}

// The scan's own patches, in the order of the steps.
pub spec fn Scan.painted(self) -> [Patch] {
  if @verdict is :matched(_, :reversed(_)) { @strip.patches.reversed() } else { @strip.patches }
}

// A strip with no name goes by the one that it would have with the table to itself.
spec fn has_same_name(first: Strip, second: Strip) -> Bool {
  first_name = if first.labels.strip.is_empty() { first.names.alone } else { first.labels.strip }
  second_name = if second.labels.strip.is_empty() {
    second.names.alone
  } else {
    second.labels.strip
  }

  unicode.name_key(first_name) == unicode.name_key(second_name)
}

// They have one student's name. Or neither has any, and they share their table and strip name.
spec fn has_same_painter(first: Strip, second: Strip) -> Bool {
  student = unicode.name_key(first.labels.student)
  student == unicode.name_key(second.labels.student)
    and if student.is_empty() {
      first.table_index == second.table_index and has_same_name(first, second)
    }
}

// They're one student's scans for one scale, and are within 3 units at every step.
pub spec fn is_repeat(earlier: Scan, later: Scan) -> Bool {
  earlier.verdict is :matched(first, _)
    and later.verdict is :matched(second, _)
    and first.scale == second.scale
    and has_same_painter(earlier.strip, later.strip)
    and earlier.painted().size == later.painted().size
    and every step, patch in later.painted() {
      color.distance(patch.color, earlier.painted()[step].color) <= 3
    }
}

fn Scan.reading(self) -> Reading? {
  claim (result is not none) == (@verdict is :matched(_, _))
  claim if result is some(reading) and @verdict is :matched(fit, _) {
    reading.owner == @owner()
      and reading.scale == fit.scale
      and reading.colors == @painted().map(patch => patch.color)
  }

  :matched(fit, _) = @verdict else return none
  colors = List.filled_by(@strip.patches.size, step => @patch_for(step).color)
  Reading { owner: @owner(), scale: fit.scale, colors }
}

// The scale that a strip's numbers show it to have skipped patches of.
fn skipped_scale(strip: Strip, targets: [List<Lab>]) -> Int? {
  // A SCALE label is never overruled. The scale has a step for each number, and is chosen by the
  // strip's own colors.
  claim if result is some(scale) {
    strip.labels.scale.is_empty()
      and strip.names.numbers is some(numbers)
      and numbering.uneven_span(numbers) is some(steps)
      and matching.likeliest_scale(targets, strip.colors(), steps) == scale
  }

  if not strip.labels.scale.is_empty() or strip.names.doubled is not none { return none }
  steps = try numbering.uneven_span(try strip.names.numbers)
  matching.likeliest_scale(targets, strip.colors(), steps)
}

fn verdict_for(strip: Strip, scales: [Scale], targets: [List<Lab>]) -> Verdict {
  claim if result is :matched(fit, _) {
    0 <= fit.scale < targets.size and targets[fit.scale].size == strip.patches.size
  }

  spec colors = strip.patches.map(patch => patch.color)
  claim if strip.names.doubled is not none {
    result is not :matched(_, _)
  } else if skipped_scale(strip, targets) is some(skipped) {
    result == :miscounted(skipped)
  } else if strip.labels.scale.is_empty() {
    result == matching.recognize(targets, colors)
  } else if assignment.find_scale(scales, strip.labels.scale) is some(named) {
    result == matching.compare_with(targets, named, colors)
  } else {
    result == :unrecognized
  }

  if skipped_scale(strip, targets) is some(scale) { return :miscounted(scale) }

  // A strip with a doubled patch is a miscount, even if that makes it as long as some scale.
  if strip.labels.scale.is_empty() {
    if strip.names.doubled is none { return matching.recognize(targets, strip.colors()) }
    likely = matching.likeliest_scale(targets, strip.colors()) else return :unrecognized
    return :miscounted(likely)
  }

  scale = assignment.find_scale(scales, strip.labels.scale) else return :unrecognized
  if strip.names.doubled is not none { return :miscounted(scale) }
  matching.compare_with(targets, scale, strip.colors())
}

pub spec fn labeled_patches(all: [Scan]) -> List<(Int, Labels, Patch)> {
  all.flat_map(scan => scan.strip.labeled_patches())
}

// Its verdict is the one for its own strip, and only pairs patches with steps one to one.
spec fn is_judged(scan: Scan, scales: [Scale], targets: [List<Lab>]) -> Bool {
  verdict_for(scan.strip, scales, targets) returns _
    and scan.verdict == verdict_for(scan.strip, scales, targets)
    and if scan.verdict is :matched(fit, _) {
      0 <= fit.scale < targets.size and targets[fit.scale].size == scan.strip.patches.size
    }
}

// A meter that numbers its rows straight through doesn't show where a second pass begins. This
// returns the passes, but only if they're all whole scans of the same paint.
fn repeated_passes(strip: Strip, size: Int, scales: [Scale], targets: [List<Lab>]) -> List<Scan>? {
  claim if result is some(found) { labeled_patches(found) == strip.labeled_patches() }
  claim if result is some(found) {
    every pass in found { is_judged(pass, scales, targets) and pass.kind is :ordinary }
  }

  claim if result is some(found) {
    every pass in found { is_repeat(pass, found[found.size - 1]) }
  }

  if size < 2 or size >= strip.patches.size or strip.patches.size % size != 0 { return none }

  // The first patch has to be read again at one end of the last pass. This rules most strips out,
  // and costs far less than their verdicts.
  first = strip.patches[0].color
  ends = [strip.patches.size - size, strip.patches.size - 1]
  if ends.all(at => color.distance(strip.patches[at].color, first) > repeats.repeat_limit) {
    return none
  }

  parts = strip.divided(size)
  passes = parts.map(part => Scan { strip: part, verdict: verdict_for(part, scales, targets) })
  proof flat_map_same(
    passes,
    pass => pass.strip.labeled_patches(),
    parts,
    part => part.labeled_patches(),
  )

  last = passes[passes.size - 1].reading()
  if passes.all(pass => repeats.is_repeated_by(pass.reading(), last)) { passes } else { none }
}

// How far the patches of the matched scans are from their steps, all together. Two ways to divide
// one strip have as many patches, so their totals compare as their averages would, with no
// rounding.
fn total_difference(all: [Scan], targets: [List<Lab>]) -> Units {
  claim result >= 0

  var total: Units = 0
  for scan in all {
    :matched(fit, _) = scan.verdict else continue
    for step, target in targets[fit.scale] {
      total += color.distance(target, scan.patch_for(step).color)
    }
  }

  total
}

// Of the ways to make passes, returns the one that fits best, and the first scale's on a tie.
fn best_passes(strip: Strip, scales: [Scale], targets: [List<Lab>]) -> List<Scan>? {
  claim (result is none)
    == every steps in targets { repeated_passes(strip, steps.size, scales, targets) is none }
  claim if result is some(best) {
    any steps in targets { repeated_passes(strip, steps.size, scales, targets) == best }
  }

  claim if result is some(best) {
    every steps in targets {
      if repeated_passes(strip, steps.size, scales, targets) is some(other) {
        total_difference(best, targets) <= total_difference(other, targets)
      }
    }
  }

  sizes = Set.of(targets.map(steps => steps.size)).keys()
  ways = sizes.filter_map(size => repeated_passes(strip, size, scales, targets))
  ways.min_by(
    passes => (total_difference(passes, targets), passes[0].scale() else panic("a pass is matched"))
  )
}

fn is_near_each_step(steps: [Lab], patches: [Patch], is_reversed: Bool) -> Bool {
  steps.size == patches.size and every step, target in steps {
    at = if is_reversed { patches.size - 1 - step } else { step }
    color.distance(target, patches[at].color) <= piece_limit
  }
}

fn most_steps(targets: [List<Lab>]) -> Size {
  claim every steps in targets { steps.size <= result }

  targets.map(steps => steps.size).max() else 0
}

// It has at least two patches, and is matched. Each is within 20 of the step that it's graded as.
spec fn fits_closely(patches: [Patch], verdict: Verdict, targets: [List<Lab>]) -> Bool {
  :matched(fit, direction) = verdict else return false
  steps = targets.get(fit.scale) else return false
  painted = if direction is :reversed(_) { patches.reversed() } else { patches }
  patches.size >= 2
    and steps.size == patches.size
    and every step, target in steps { color.distance(target, painted[step].color) <= 20 }
}

// Whether these patches of a run could be a whole strip.
fn is_piece(run: Strip, start: Int, end: Int, scales: [Scale], targets: [List<Lab>]) -> Bool {
  claim result
    == (run.holds_together(start, end)
      and fits_closely(
        run.patches[start..end],
        verdict_for(run.part(start, end), scales, targets),
        targets,
      ))
  claim if result { end - start <= most_steps(targets) }

  patches = run.patches[start..end]

  // This rules most pieces out, and costs far less than a verdict.
  is_near_some_scale = targets.any(steps => {
    is_near_each_step(steps, patches, false) or is_near_each_step(steps, patches, true)
  })

  patches.size >= 2
    and is_near_some_scale
    and verdict_for(run.part(start, end), scales, targets) is :matched(fit, direction)
    and is_near_each_step(targets[fit.scale], patches, direction is :reversed(_))
    and run.holds_together(start, end)
}

type Run { strip: read Strip, scales: [Scale], targets: [List<Lab>] }

Run is cutting.Rows {
  fn count(self) -> Size { @strip.patches.size }
  fn longest_piece(self) -> Size { most_steps(@targets) }
  fn is_piece(self, start: Int, end: Int) -> Bool {
    // The whole isn't a way to divide it.
    end - start < @strip.patches.size and is_piece(@strip, start, end, @scales, @targets)
  }
}

spec fn has_one_way(run: Strip, scales: [Scale], targets: [List<Lab>]) -> Bool {
  cutting.way_count(Run { strip: run, scales, targets }, 0, run.patches.size) == 1
}

// Returns the run's pieces, if there's just one way to make whole strips of all its rows.
fn found_by_color(run: Strip, scales: [Scale], targets: [List<Lab>]) -> List<Scan>? {
  claim (result is not none) == has_one_way(run, scales, targets)
  claim if result is some(found) { labeled_patches(found) == run.labeled_patches() }
  claim if result is some(found) {
    every scan in found {
      is_judged(scan, scales, targets)
        and scan.strip.labels == run.labels
        and scan.kind == :piece(run.line_range())
        and fits_closely(scan.strip.patches, scan.verdict, targets)
    }
  }

  cuts = try cutting.only_way(Run { strip: run, scales, targets })

  var pieces = List<Scan>()
  for at in 0..cuts.size - 1 {
    invariant labeled_patches(pieces) == run.labeled_patches()[..cuts[at]]

    strip = run.part(cuts[at], cuts[at + 1])
    verdict = verdict_for(strip, scales, targets)
    pieces.push(Scan { strip, verdict, kind: :piece(run.line_range()) })
  }

  pieces
}

fn scans_of(strip: Strip, scales: [Scale], targets: [List<Lab>]) -> List<Scan> {
  claim labeled_patches(result) == strip.labeled_patches()
  claim every scan in result { is_judged(scan, scales, targets) }

  spec whole = Scan { strip, verdict: verdict_for(strip, scales, targets) }
  spec is_matched = whole.verdict is :matched(_, _)
  spec is_refused = strip.is_doubled_mid_scan() or skipped_scale(strip, targets) is not none
  spec is_run =
    strip.labels.strip.is_empty() and not is_refused and best_passes(strip, scales, targets) is none

  // Only a run is divided by color, and it is exactly when there's one way. If it matches a scale
  // whole, that way also has to fit clearly better.
  spec is_found = is_run
    and has_one_way(strip, scales, targets)
    and if is_matched {
      found_by_color(strip, scales, targets) is some(pieces)
        and matching.is_clearly_better(
          total_difference(pieces, targets),
          total_difference([whole], targets),
          strip.patches.size,
        )
    }

  claim every scan in result {
    match scan.kind {
      :ordinary => not is_found and (is_matched or not is_run)
      :unmatched_run => is_run and not is_matched and not is_found and scan.strip == strip
      :piece(run_lines) => is_found and run_lines == strip.line_range()
    }
  }

  claim every scan in result {
    if scan.kind is :piece(_) {
      scan.strip.labels.strip.is_empty() and fits_closely(scan.strip.patches, scan.verdict, targets)
    }
  }

  // The best passes are always taken, unless it fits a scale as well whole.
  claim if not is_refused and best_passes(strip, scales, targets) is some(passes) {
    if is_matched and total_difference([whole], targets) <= total_difference(passes, targets) {
      result == [whole]
    } else {
      result == passes
    }
  }

  // Otherwise a strip stays whole, unless its last pass repeats every other.
  claim (result is [only] and only.strip == strip)
    or (every scan in result { scan.kind is :piece(_) })
    or (every pass in result { is_repeat(pass, result[result.size - 1]) })

  // Work that could be graded whole is never cut up into parts that fit no better.
  claim if is_matched and strip.patches.size > 0 {
    result == [whole] or total_difference(result, targets) < total_difference([whole], targets)
  }

  // One that skipped patches, or doubled one partway through a scan, always stays whole.
  claim if is_refused { result is [only] and only.strip == strip }

  verdict = verdict_for(strip, scales, targets)
  undivided: List<Scan> = [Scan { strip, verdict }]
  if strip.is_doubled_mid_scan() or skipped_scale(strip, targets) is not none { return undivided }

  if best_passes(strip, scales, targets) is some(passes) {
    is_better = verdict is not :matched(_, _)
      or total_difference(passes, targets) < total_difference(undivided, targets)
    return if is_better { passes } else { undivided }
  }

  if not strip.labels.strip.is_empty() { return undivided }
  if verdict is not :matched(_, _) {
    return found_by_color(strip, scales, targets)
      else [Scan { strip, verdict, kind: :unmatched_run }]
  }

  // Most strips fit so well that even perfect pieces wouldn't be clearly better.
  difference = total_difference(undivided, targets)
  size = strip.patches.size
  if matching.is_clearly_better(0, difference, size)
      and found_by_color(strip, scales, targets) is some(pieces)
      and matching.is_clearly_better(total_difference(pieces, targets), difference, size) {
    return pieces
  }

  undivided
}

// A scan is left out exactly when a later one that's kept repeats it.
pub spec fn has_repeats_marked(all: [Scan]) -> Bool {
  every at, scan in all {
    match scan.replaced_by {
      some(later) =>
        at < later < all.size and all[later].replaced_by is none and is_repeat(scan, all[later])
      none => every later in at + 1..all.size {
        if all[later].replaced_by is none { not is_repeat(scan, all[later]) }
      }
    }
  }
}

fn mark_repeats(edit all: List<Scan>) {
  claim all.size == old all.size
  claim every at, scan in all {
    scan.strip == (old all)[at].strip
      and scan.verdict == (old all)[at].verdict
      and scan.kind == (old all)[at].kind
  }

  claim has_repeats_marked(all)

  readings = all.map(scan => scan.reading())
  replacements = repeats.replacements(readings)
  prove every at, scan in all {
    if replacements[at] is some(later) { is_repeat(scan, all[later]) }
  }

  prove every later, kept in all {
    every at in 0..later {
      if replacements[at] is none and replacements[later] is none { not is_repeat(all[at], kept) }
    }
  }

  for at, replacement in replacements {
    invariant every index in 0..at { all[index].replaced_by == replacements[index] }

    all[at].replaced_by = replacement
  }
}

// Returns the scans in the order of the file.
pub fn review(scales: [Scale], found: [Strip]) -> List<Scan> {
  // Every patch is in just one scan, in its order and with its labels.
  claim labeled_patches(result) == found.flat_map(strip => strip.labeled_patches())

  // No strip is cut up, except under the rule on `scans_of`.
  claim every scan in result {
    any strip in found {
      any part in scans_of(strip, scales, scales.map(scale => scale.targets())) {
        part.strip == scan.strip
      }
    }
  }

  // Each is judged by its own colors.
  claim every scan in result {
    is_judged(scan, scales, scales.map(scale => scale.targets()))
  }

  // One that read a patch twice in a row is never graded, reversed or left out.
  claim every scan in result {
    if scan.strip.names.doubled is not none {
      scan.verdict is not :matched(_, _) and not scan.is_changed()
    }
  }

  // Nor is one that skipped patches, which is a miscount of the scale that it skipped them in.
  claim every scan in result {
    if skipped_scale(scan.strip, scales.map(scale => scale.targets())) is some(skipped) {
      scan.verdict == :miscounted(skipped) and not scan.is_changed()
    }
  }

  // A strip that has a name is never divided by color, and no patch is made to stand for a step
  // that it's far from.
  claim every scan in result {
    if scan.kind is :piece(_) {
      scan.strip.labels.strip.is_empty()
        and fits_closely(scan.strip.patches, scan.verdict, scales.map(scale => scale.targets()))
    }
  }

  claim has_repeats_marked(result)

  // A scan with no STUDENT label never gives way to one that may be a classmate's.
  claim every scan in result {
    if scan.strip.labels.student.is_empty() and scan.replaced_by is some(later) {
      result.get(later) is some(kept)
        and kept.strip.table_index == scan.strip.table_index
        and has_same_name(kept.strip, scan.strip)
    }
  }

  targets = scales.map(scale => scale.targets())
  var all = List<Scan>()
  for strip in found {
    // Without this, the claim on pieces takes a much longer search.
    invariant every scan in all {
      if scan.kind is :piece(_) {
        scan.strip.labels.strip.is_empty()
          and fits_closely(scan.strip.patches, scan.verdict, targets)
      }
    }

    all.append(scans_of(strip, scales, targets))
  }

  mark_repeats(edit all)
  all
}

// Each patch is a row of its scan's table, on a line that no other patch or keyword is on.
pub spec fn are_from(all: [Scan], document: Document) -> Bool {
  every at, scan in all {
    scan.strip.is_in(document) and scan.strip.is_in_order() and every patch in scan.strip.patches {
      patch.row.is_read_from(document.lines)
        and every earlier in 0..at { not all[earlier].strip.has_line(patch.row.line) }
        and every source in document.tables {
          every keyword in source.keywords { keyword.line != patch.row.line }
        }
    }
  }
}
