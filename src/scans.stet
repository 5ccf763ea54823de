// A scan is a strip, with what was decided about it. The report and the corrected file are both
// made from the same scans, so they can't disagree.
import unicode
import ./assignment { Scale }
import ./color { Lab }
import ./matching { Verdict }
import ./patches { Patch }
import ./strips { Strip }

pub data Scan { strip: Strip, verdict: Verdict }

pub fn Scan.student_key(self) -> Text { unicode.name_key(@strip.labels.student) }

pub fn Scan.is_reversed(self) -> Bool { @verdict is :matched(_, :reversed(_)) }

// Whether it's taken for an attempt at this scale, graded or not.
pub fn Scan.is_of(self, scale: Int) -> Bool {
  match @verdict {
    :matched(fit, _) => fit.scale == scale
    :miscounted(likely) => likely == scale
    :unrecognized => false
  }
}

// The patch that was painted for this step, counting from 0.
pub fn Scan.patch_for(self, step: Int) -> read Patch {
  require 0 <= step < @strip.patches.size

  @strip.patches[if @is_reversed() { @strip.patches.size - 1 - step } else { step }]
}

fn verdict_for(strip: Strip, scales: [Scale], targets: [List<Lab>]) -> Verdict {
  if strip.labels.scale.is_empty() { return matching.recognize(targets, strip.colors()) }
  scale = assignment.find_scale(scales, strip.labels.scale) else return :unrecognized
  matching.compare_with(targets, scale, strip.colors())
}

// Returns the scans in the order of the file.
pub fn review(scales: [Scale], found: [Strip]) -> List<Scan> {
  targets = scales.map(scale => scale.targets())
  found.map(strip => Scan { strip, verdict: verdict_for(strip, scales, targets) })
}
