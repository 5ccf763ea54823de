// Decides whether a strip is one scan, several passes or several pieces.
import ./assignment { Scale }
import ./color { Lab }
import ./matching
import ./passes { best_passes }
import ./pieces { fits_closely, found_by_color, has_one_way }
import ./scans { Scan, is_repeat, labeled_patches, total_difference }
import ./strips { Strip }
import ./verdicts { is_judged, skipped_scale, verdict_for }

// No part of a strip that skipped patches, or doubled one mid-scan, is sure to be a whole scan.
fn must_stay_whole(strip: Strip, targets: [List<Lab>]) -> Bool {
  strip.is_doubled_mid_scan() or skipped_scale(strip, targets) is not none
}

// Passes replace a strip that's matched whole if they fit better by any amount.
fn passes_or_whole(take passes: List<Scan>, take whole: Scan, targets: [List<Lab>]) -> List<Scan> {
  is_better =
    not whole.is_matched() or total_difference(passes, targets) < whole.difference(targets)
  if is_better { passes } else { [whole] }
}

// Pieces only replace a run that's matched whole if they fit clearly better.
fn pieces_or_whole(take run: Scan, scales: [Scale], targets: [List<Lab>]) -> List<Scan> {
  (difference, size) = (run.difference(targets), run.strip.patches.size)

  // Most strips fit so well that even perfect pieces wouldn't be clearly better.
  if run.is_matched() and not matching.is_clearly_better(0, difference, size) { return [run] }

  if found_by_color(run.strip, scales, targets) is some(pieces) {
    is_better = not run.is_matched()
      or matching.is_clearly_better(total_difference(pieces, targets), difference, size)
    if is_better { return pieces }
  }

  if not run.is_matched() { run.kind = :unmatched_run }
  [run]
}

pub fn scans_of(strip: Strip, scales: [Scale], targets: [List<Lab>]) -> List<Scan> {
  claim labeled_patches(result) == strip.labeled_patches()
  claim every scan in result { is_judged(scan, scales, targets) }

  spec whole = Scan { strip, verdict: verdict_for(strip, scales, targets) }
  spec is_matched = whole.verdict is :matched(_, _)
  spec is_refused = strip.is_doubled_mid_scan() or skipped_scale(strip, targets) is not none
  spec is_run =
    strip.labels.strip.is_empty() and not is_refused and best_passes(strip, scales, targets) is none

  // Only a run is divided by color, and it is exactly when there's one way. If it matches a scale
  // whole, that way also has to fit clearly better.
  spec is_found = is_run
    and has_one_way(strip, scales, targets)
    and if is_matched {
      found_by_color(strip, scales, targets) is some(pieces)
        and matching.is_clearly_better(
          total_difference(pieces, targets),
          whole.difference(targets),
          strip.patches.size,
        )
    }

  claim every scan in result {
    match scan.kind {
      :ordinary => not is_found and (is_matched or not is_run)
      :unmatched_run => is_run and not is_matched and not is_found and scan.strip == strip
      :piece(run_lines) => is_found and run_lines == strip.line_range()
    }
  }

  claim every scan in result {
    if scan.kind is :piece(_) {
      scan.strip.labels.strip.is_empty() and fits_closely(scan.strip.patches, scan.verdict, targets)
    }
  }

  // The best passes are always taken, unless it fits a scale as well whole.
  claim if not is_refused and best_passes(strip, scales, targets) is some(passes) {
    if is_matched and whole.difference(targets) <= total_difference(passes, targets) {
      result == [whole]
    } else {
      result == passes
    }
  }

  // Otherwise a strip stays whole, unless its last pass repeats every other.
  claim (result is [only] and only.strip == strip)
    or (every scan in result { scan.kind is :piece(_) })
    or (every pass in result { is_repeat(pass, result[result.size - 1]) })

  // Work that could be graded whole is never cut up into parts that fit no better.
  claim if is_matched and strip.patches.size > 0 {
    result == [whole] or total_difference(result, targets) < whole.difference(targets)
  }

  // One that skipped patches, or doubled one partway through a scan, always stays whole.
  claim if is_refused { result is [only] and only.strip == strip }

  undivided = Scan { strip, verdict: verdict_for(strip, scales, targets) }
  if must_stay_whole(strip, targets) {
    [undivided]
  } else if best_passes(strip, scales, targets) is some(passes) {
    passes_or_whole(passes, undivided, targets)
  } else if strip.labels.strip.is_empty() {
    pieces_or_whole(undivided, scales, targets)
  } else {
    [undivided]
  }
}
