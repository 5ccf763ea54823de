// A scan is a strip, with what was decided about it. The report and the corrected file are both
// made from the same scans, so they can't disagree.
import unicode
import ./assignment { Scale }
import ./color { Lab }
import ./matching { Verdict }
import ./patches { Patch }
import ./repeats { Reading }
import ./strips { Strip }

// `replaced_by` is the position of the later scan of the same paint that counts in its place.
pub data Scan { strip: Strip, verdict: Verdict, replaced_by: Int? = none }

pub fn Scan.student_key(self) -> Text { unicode.name_key(@strip.labels.student) }

pub fn Scan.is_reversed(self) -> Bool { @verdict is :matched(_, :reversed(_)) }

pub fn Scan.is_graded(self) -> Bool { @verdict is :matched(_, _) and @replaced_by is none }

// The scale that it's taken for an attempt at, whether or not it's graded.
pub fn Scan.scale(self) -> Int? {
  match @verdict {
    :matched(fit, _) => fit.scale
    :miscounted(likely) => likely
    :unrecognized => none
  }
}

// The patch that was painted for this step, counting from 0.
pub fn Scan.patch_for(self, step: Int) -> read Patch {
  require 0 <= step < @strip.patches.size

  @strip.patches[if @is_reversed() { @strip.patches.size - 1 - step } else { step }]
}

fn Scan.reading(self) -> Reading? {
  :matched(fit, _) = @verdict else return none
  colors = List.filled_by(@strip.patches.size, step => @patch_for(step).color)
  Reading { student: @student_key(), scale: fit.scale, colors }
}

fn verdict_for(strip: Strip, scales: [Scale], targets: [List<Lab>]) -> Verdict {
  if strip.labels.scale.is_empty() { return matching.recognize(targets, strip.colors()) }
  scale = assignment.find_scale(scales, strip.labels.scale) else return :unrecognized
  matching.compare_with(targets, scale, strip.colors())
}

// A meter that numbers its rows straight through doesn't show where a second pass begins. This
// returns the passes, but only if they're all whole scans of the same paint.
fn repeated_passes(strip: Strip, size: Int, scales: [Scale], targets: [List<Lab>]) -> List<Scan>? {
  if size < 2 or size >= strip.patches.size or strip.patches.size % size != 0 { return none }
  passes = strip.patches.chunks(size).map(patches => {
    pass = Strip { table_index: strip.table_index, labels: strip.labels, patches }
    Scan { strip: pass, verdict: verdict_for(pass, scales, targets) }
  })

  last = passes[passes.size - 1].reading()
  if passes.all(pass => repeats.is_repeated_by(pass.reading(), last)) { passes } else { none }
}

fn scans_of(strip: Strip, scales: [Scale], targets: [List<Lab>]) -> List<Scan> {
  verdict = verdict_for(strip, scales, targets)
  if verdict is not :matched(_, _) {
    for steps in targets {
      if repeated_passes(strip, steps.size, scales, targets) is some(passes) { return passes }
    }
  }

  [Scan { strip, verdict }]
}

// Returns the scans in the order of the file.
pub fn review(scales: [Scale], found: [Strip]) -> List<Scan> {
  targets = scales.map(scale => scale.targets())
  var all = found.flat_map(strip => scans_of(strip, scales, targets))
  replacements = repeats.replacements(all.map(scan => scan.reading()))
  for at, replacement in replacements { all[at].replaced_by = replacement }
  all
}
