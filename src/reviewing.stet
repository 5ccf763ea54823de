// Turns a file's strips into scans, and marks those that are left out as repeats.
import ./assignment { Scale }
import ./dividing { scans_of }
import ./pieces { fits_closely }
import ./repeats
import ./scans { Scan, has_same_name, is_repeat, labeled_patches }
import ./strips { Strip }
import ./verdicts { is_judged, skipped_scale }

// A scan is left out exactly when a later one that's kept repeats it.
pub spec fn has_repeats_marked(all: [Scan]) -> Bool {
  every at, scan in all {
    match scan.replaced_by {
      some(later) =>
        at < later < all.size and all[later].replaced_by is none and is_repeat(scan, all[later])
      none => every later in at + 1..all.size {
        if all[later].replaced_by is none { not is_repeat(scan, all[later]) }
      }
    }
  }
}

fn mark_repeats(edit all: List<Scan>) {
  claim all.size == old all.size
  claim every at, scan in all {
    scan.strip == (old all)[at].strip
      and scan.verdict == (old all)[at].verdict
      and scan.kind == (old all)[at].kind
  }

  claim has_repeats_marked(all)

  readings = all.map(scan => scan.reading())
  replacements = repeats.replacements(readings)
  prove every at, scan in all {
    if replacements[at] is some(later) { is_repeat(scan, all[later]) }
  }

  prove every later, kept in all {
    every at in 0..later {
      if replacements[at] is none and replacements[later] is none { not is_repeat(all[at], kept) }
    }
  }

  for at, replacement in replacements {
    invariant every index in 0..at { all[index].replaced_by == replacements[index] }

    all[at].replaced_by = replacement
  }
}

// Returns the scans in the order of the file.
pub fn review(scales: [Scale], found: [Strip]) -> List<Scan> {
  // Every patch is in just one scan, in its order and with its labels.
  claim labeled_patches(result) == found.flat_map(strip => strip.labeled_patches())

  // No strip is cut up, except under the rule on `scans_of`.
  claim every scan in result {
    any strip in found {
      any part in scans_of(strip, scales, scales.map(scale => scale.targets())) {
        part.strip == scan.strip
      }
    }
  }

  // Each is judged by its own colors.
  claim every scan in result {
    is_judged(scan, scales, scales.map(scale => scale.targets()))
  }

  // One that read a patch twice in a row is never graded, reversed or left out.
  claim every scan in result {
    if scan.strip.names.doubled is not none {
      scan.verdict is not :matched(_, _) and not scan.is_changed()
    }
  }

  // Nor is one that skipped patches, which is a miscount of the scale that it skipped them in.
  claim every scan in result {
    if skipped_scale(scan.strip, scales.map(scale => scale.targets())) is some(skipped) {
      scan.verdict == :miscounted(skipped) and not scan.is_changed()
    }
  }

  // A strip that has a name is never divided by color, and no patch is made to stand for a step
  // that it's far from.
  claim every scan in result {
    if scan.kind is :piece(_) {
      scan.strip.labels.strip.is_empty()
        and fits_closely(scan.strip.patches, scan.verdict, scales.map(scale => scale.targets()))
    }
  }

  claim has_repeats_marked(result)

  // A scan with no STUDENT label never gives way to one that may be a classmate's.
  claim every scan in result {
    if scan.strip.labels.student.is_empty() and scan.replaced_by is some(later) {
      result.get(later) is some(kept)
        and kept.strip.table_index == scan.strip.table_index
        and has_same_name(kept.strip, scan.strip)
    }
  }

  targets = scales.map(scale => scale.targets())
  var all = List<Scan>()
  for strip in found {
    // Without this, the claim on pieces takes a much longer search.
    invariant every scan in all {
      if scan.kind is :piece(_) {
        scan.strip.labels.strip.is_empty()
          and fits_closely(scan.strip.patches, scan.verdict, targets)
      }
    }

    all.append(scans_of(strip, scales, targets))
  }

  mark_repeats(edit all)
  all
}
