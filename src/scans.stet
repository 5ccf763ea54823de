// A scan is a strip, with what was decided about it. The report and the corrected file are both
// made from the same scans, so they can't disagree.
import unicode
import ./cgats { Document }
import ./color { Lab, Units }
import ./matching { Verdict }
import ./patches { Patch }
import ./repeats { Owner, Reading }
import ./strips { Labels, Strip }

// A run is a strip with no name, which its colors may show to be several.
pub type Kind =
  | ordinary                // It's a pass, a run that's matched whole, or a strip that's no run.
  | unmatched_run           // It matches no scale, and its colors give no one way to divide it.
  | piece(run_lines: Text)  // It was found in a run by its colors.

// `replaced_by` is the position of the later scan of the same paint that counts in its place.
pub data Scan { strip: Strip, verdict: Verdict, kind: Kind = :ordinary, replaced_by: Int? = none }

pub fn Scan.student_key(self) -> Text { unicode.name_key(@strip.labels.student) }

pub fn Scan.is_unnamed(self) -> Bool { @student_key().is_empty() }

pub fn Scan.owner(self) -> Owner {
  if @is_unnamed() {
    :unnamed(@strip.table_index, @strip.name_for_repeats())
  } else {
    :named(@student_key())
  }
}

pub fn Scan.is_matched(self) -> Bool { @verdict is :matched(_, _) }

pub fn Scan.is_reversed(self) -> Bool { @verdict is :matched(_, :reversed(_)) }

// Whether its rows differ in the corrected file, or have a comment above them there.
pub fn Scan.is_changed(self) -> Bool {
  @replaced_by is not none or @is_reversed() or @kind is :piece(_)
}

pub fn Scan.is_graded(self) -> Bool { @is_matched() and @replaced_by is none }

// The scale that it's taken for an attempt at, whether or not it's graded.
pub fn Scan.scale(self) -> Int? {
  match @verdict {
    :matched(fit, _) => fit.scale
    :miscounted(likely) => likely
    :unrecognized => none
  }
}

// The patch that was painted for this step, counting from 0.
pub fn Scan.patch_for(self, step: Int) -> read Patch {
  require 0 <= step < @strip.patches.size

  @strip.patches[if @is_reversed() { @strip.patches.size - 1 - step } else { step }]
}

// The scan's own patches, in the order of the steps.
pub spec fn Scan.painted(self) -> [Patch] {
  if @verdict is :matched(_, :reversed(_)) { @strip.patches.reversed() } else { @strip.patches }
}

// A strip with no name goes by the one that it would have with the table to itself.
pub spec fn has_same_name(first: Strip, second: Strip) -> Bool {
  first_name = if first.labels.strip.is_empty() { first.names.alone } else { first.labels.strip }
  second_name = if second.labels.strip.is_empty() {
    second.names.alone
  } else {
    second.labels.strip
  }

  unicode.name_key(first_name) == unicode.name_key(second_name)
}

// They have one student's name. Or neither has any, and they share their table and strip name.
spec fn has_same_painter(first: Strip, second: Strip) -> Bool {
  student = unicode.name_key(first.labels.student)
  student == unicode.name_key(second.labels.student)
    and if student.is_empty() {
      first.table_index == second.table_index and has_same_name(first, second)
    }
}

// They're one student's scans for one scale, and are within 3 units at every step.
pub spec fn is_repeat(earlier: Scan, later: Scan) -> Bool {
  earlier.verdict is :matched(first, _)
    and later.verdict is :matched(second, _)
    and first.scale == second.scale
    and has_same_painter(earlier.strip, later.strip)
    and earlier.painted().size == later.painted().size
    and every step, patch in later.painted() {
      color.distance(patch.color, earlier.painted()[step].color) <= 3
    }
}

pub fn Scan.reading(self) -> Reading? {
  claim (result is not none) == (@verdict is :matched(_, _))
  claim if result is some(reading) and @verdict is :matched(fit, _) {
    reading.owner == @owner()
      and reading.scale == fit.scale
      and reading.colors == @painted().map(patch => patch.color)
  }

  :matched(fit, _) = @verdict else return none
  colors = List.filled_by(@strip.patches.size, step => @patch_for(step).color)
  Reading { owner: @owner(), scale: fit.scale, colors }
}

pub spec fn labeled_patches(all: [Scan]) -> List<(Int, Labels, Patch)> {
  all.flat_map(scan => scan.strip.labeled_patches())
}

// How far its patches are from their steps, all together, or 0 if it isn't matched.
pub fn Scan.difference(self, targets: [List<Lab>]) -> Units {
  claim result >= 0

  :matched(fit, _) = @verdict else return 0
  var total: Units = 0
  for step, target in targets[fit.scale] { total += color.distance(target, @patch_for(step).color) }

  total
}

// Two ways to divide one strip have as many patches, so their totals compare as their averages
// would, with no rounding.
pub fn total_difference(all: [Scan], targets: [List<Lab>]) -> Units {
  claim result >= 0

  all.sum(scan => scan.difference(targets))
}

// Each patch is a row of its scan's table, on a line that no other patch or keyword is on.
pub spec fn are_from(all: [Scan], document: Document) -> Bool {
  every at, scan in all {
    scan.strip.is_in(document) and scan.strip.is_in_order() and every patch in scan.strip.patches {
      patch.row.is_read_from(document.lines)
        and every earlier in 0..at { not all[earlier].strip.has_line(patch.row.line) }
        and every source in document.tables {
          every keyword in source.keywords { keyword.line != patch.row.line }
        }
    }
  }
}
