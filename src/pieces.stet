// Finds the pieces of a run: the strips that only their colors tell apart.
import ./assignment { Scale }
import ./color { Lab, Units }
import ./cutting
import ./matching { Verdict }
import ./patches { Patch }
import ./scans { Scan, labeled_patches }
import ./strips { Strip }
import ./verdicts { is_judged, verdict_for }

// A strip is only found by its colors if none of its patches is further than this from its step.
const piece_limit: Units = 20

fn is_near_each_step(steps: [Lab], patches: [Patch], is_reversed: Bool) -> Bool {
  steps.size == patches.size and every step, target in steps {
    at = if is_reversed { patches.size - 1 - step } else { step }
    color.distance(target, patches[at].color) <= piece_limit
  }
}

fn most_steps(targets: [List<Lab>]) -> Size {
  claim every steps in targets { steps.size <= result }

  targets.map(steps => steps.size).max() else 0
}

// It has at least two patches, and is matched. Each is within 20 of the step that it's graded as.
pub spec fn fits_closely(patches: [Patch], verdict: Verdict, targets: [List<Lab>]) -> Bool {
  :matched(fit, direction) = verdict else return false
  steps = targets.get(fit.scale) else return false
  painted = if direction is :reversed(_) { patches.reversed() } else { patches }
  patches.size >= 2
    and steps.size == patches.size
    and every step, target in steps { color.distance(target, painted[step].color) <= 20 }
}

// Whether these patches of a run could be a whole strip.
fn is_piece(run: Strip, start: Int, end: Int, scales: [Scale], targets: [List<Lab>]) -> Bool {
  claim result
    == (run.holds_together(start, end)
      and fits_closely(
        run.patches[start..end],
        verdict_for(run.part(start, end), scales, targets),
        targets,
      ))
  claim if result { end - start <= most_steps(targets) }

  patches = run.patches[start..end]

  // This rules most pieces out, and costs far less than a verdict.
  is_near_some_scale = targets.any(steps => {
    is_near_each_step(steps, patches, false) or is_near_each_step(steps, patches, true)
  })

  patches.size >= 2
    and is_near_some_scale
    and verdict_for(run.part(start, end), scales, targets) is :matched(fit, direction)
    and is_near_each_step(targets[fit.scale], patches, direction is :reversed(_))
    and run.holds_together(start, end)
}

type Run { strip: read Strip, scales: [Scale], targets: [List<Lab>] }

Run is cutting.Rows {
  fn count(self) -> Size { @strip.patches.size }
  fn longest_piece(self) -> Size { most_steps(@targets) }
  fn is_piece(self, start: Int, end: Int) -> Bool {
    // The whole isn't a way to divide it.
    end - start < @strip.patches.size and is_piece(@strip, start, end, @scales, @targets)
  }
}

pub spec fn has_one_way(run: Strip, scales: [Scale], targets: [List<Lab>]) -> Bool {
  cutting.way_count(Run { strip: run, scales, targets }, 0, run.patches.size) == 1
}

// Returns the run's pieces, if there's just one way to make whole strips of all its rows.
pub fn found_by_color(run: Strip, scales: [Scale], targets: [List<Lab>]) -> List<Scan>? {
  claim (result is not none) == has_one_way(run, scales, targets)
  claim if result is some(found) { labeled_patches(found) == run.labeled_patches() }
  claim if result is some(found) {
    every scan in found {
      is_judged(scan, scales, targets)
        and scan.strip.labels == run.labels
        and scan.kind == :piece(run.line_range())
        and fits_closely(scan.strip.patches, scan.verdict, targets)
    }
  }

  cuts = try cutting.only_way(Run { strip: run, scales, targets })

  var pieces = List<Scan>()
  for at in 0..cuts.size - 1 {
    invariant labeled_patches(pieces) == run.labeled_patches()[..cuts[at]]

    strip = run.part(cuts[at], cuts[at + 1])
    verdict = verdict_for(strip, scales, targets)
    pieces.push(Scan { strip, verdict, kind: :piece(run.line_range()) })
  }

  pieces
}
