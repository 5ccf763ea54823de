// Finds the passes of a strip that was scanned several times, with nothing to mark them.
import ./assignment { Scale }
import ./color { Lab }
import ./repeats
import ./scans { Scan, is_repeat, labeled_patches, total_difference }
import ./strips { Strip }
import ./verdicts { is_judged, verdict_for }

// A meter that numbers its rows straight through doesn't show where a second pass begins. This
// returns the passes, but only if they're all whole scans of the same paint.
fn repeated_passes(strip: Strip, size: Int, scales: [Scale], targets: [List<Lab>]) -> List<Scan>? {
  claim if result is some(found) { labeled_patches(found) == strip.labeled_patches() }
  claim if result is some(found) {
    every pass in found { is_judged(pass, scales, targets) and pass.kind is :ordinary }
  }

  claim if result is some(found) {
    every pass in found { is_repeat(pass, found[found.size - 1]) }
  }

  if size < 2 or size >= strip.patches.size or strip.patches.size % size != 0 { return none }

  // The first patch has to be read again at one end of the last pass. This rules most strips out,
  // and costs far less than their verdicts.
  first = strip.patches[0].color
  ends = [strip.patches.size - size, strip.patches.size - 1]
  if ends.all(at => color.distance(strip.patches[at].color, first) > repeats.repeat_limit) {
    return none
  }

  parts = strip.divided(size)
  passes = parts.map(part => Scan { strip: part, verdict: verdict_for(part, scales, targets) })
  proof flat_map_same(
    passes,
    pass => pass.strip.labeled_patches(),
    parts,
    part => part.labeled_patches(),
  )

  last = passes[passes.size - 1].reading()
  if passes.all(pass => repeats.is_repeated_by(pass.reading(), last)) { passes } else { none }
}

// Of the ways to make passes, returns the one that fits best, and the first scale's on a tie.
pub fn best_passes(strip: Strip, scales: [Scale], targets: [List<Lab>]) -> List<Scan>? {
  claim (result is none)
    == every steps in targets { repeated_passes(strip, steps.size, scales, targets) is none }
  claim if result is some(best) {
    any steps in targets { repeated_passes(strip, steps.size, scales, targets) == best }
  }

  claim if result is some(best) {
    every steps in targets {
      if repeated_passes(strip, steps.size, scales, targets) is some(other) {
        total_difference(best, targets) <= total_difference(other, targets)
      }
    }
  }

  sizes = Set.of(targets.map(steps => steps.size)).keys()
  ways = sizes.filter_map(size => repeated_passes(strip, size, scales, targets))

  // Without this, the last claim takes a much longer search.
  prove every steps in targets {
    if repeated_passes(strip, steps.size, scales, targets) is some(way) { ways.has(way) }
  }

  ways.min_by(
    passes => (total_difference(passes, targets), passes[0].scale() else panic("a pass is matched"))
  )
}
