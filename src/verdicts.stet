// Gives one strip its verdict, from its SCALE label, its patch names and its colors.
import ./assignment { Scale }
import ./color { Lab }
import ./matching { Verdict }
import ./numbering
import ./scans { Scan }
import ./strips { Strip }

// The scale that a strip's numbers show it to have skipped patches of.
pub fn skipped_scale(strip: Strip, targets: [List<Lab>]) -> Int? {
  // A SCALE label is never overruled. The scale has a step for each number, and is chosen by the
  // strip's own colors.
  claim if result is some(scale) {
    strip.labels.scale.is_empty()
      and strip.names.numbers is some(numbers)
      and numbering.uneven_span(numbers) is some(steps)
      and matching.likeliest_scale(targets, strip.colors(), steps) == scale
  }

  if not strip.labels.scale.is_empty() or strip.names.doubled is not none { return none }
  steps = try numbering.uneven_span(try strip.names.numbers)
  matching.likeliest_scale(targets, strip.colors(), steps)
}

pub fn verdict_for(strip: Strip, scales: [Scale], targets: [List<Lab>]) -> Verdict {
  claim if result is :matched(fit, _) {
    0 <= fit.scale < targets.size and targets[fit.scale].size == strip.patches.size
  }

  spec colors = strip.patches.map(patch => patch.color)
  claim if strip.names.doubled is not none {
    result is not :matched(_, _)
  } else if skipped_scale(strip, targets) is some(skipped) {
    result == :miscounted(skipped)
  } else if strip.labels.scale.is_empty() {
    result == matching.recognize(targets, colors)
  } else if assignment.find_scale(scales, strip.labels.scale) is some(named) {
    result == matching.compare_with(targets, named, colors)
  } else {
    result == :unrecognized
  }

  if skipped_scale(strip, targets) is some(scale) { return :miscounted(scale) }

  // A strip with a doubled patch is a miscount, even if that makes it as long as some scale.
  if strip.labels.scale.is_empty() {
    if strip.names.doubled is none { return matching.recognize(targets, strip.colors()) }
    likely = matching.likeliest_scale(targets, strip.colors()) else return :unrecognized
    return :miscounted(likely)
  }

  scale = assignment.find_scale(scales, strip.labels.scale) else return :unrecognized
  if strip.names.doubled is not none { return :miscounted(scale) }
  matching.compare_with(targets, scale, strip.colors())
}

// Its verdict is the one for its own strip, and only pairs patches with steps one to one.
pub spec fn is_judged(scan: Scan, scales: [Scale], targets: [List<Lab>]) -> Bool {
  verdict_for(scan.strip, scales, targets) returns _
    and scan.verdict == verdict_for(scan.strip, scales, targets)
    and if scan.verdict is :matched(fit, _) {
      0 <= fit.scale < targets.size and targets[fit.scale].size == scan.strip.patches.size
    }
}
