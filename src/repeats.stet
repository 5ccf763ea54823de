// Recognizes the scans that read the same painted strip again.
import ./color { Lab, Units }

// Brushwork makes two readings of one patch differ, but not by more than this.
pub const repeat_limit: Units = 3

// Readings whose lightness differs by more than this are past that limit too. It's a little over 3
// because a distance is worked out in floats, and color.distance's claim leaves room for rounding.
const sure_lightness_gap: Units = 3.1

// Whose work a scan is, as far as the file shows. With no student's name, that's only whoever
// painted the strip of that name in that table.
pub type Owner = named(student: Text) | unnamed(table_index: Int, strip: Text)

// A scan that was matched to a scale. Its colors are in the order of the steps.
pub data Reading { owner: Owner, scale: Int, colors: List<Lab> }

// Every patch has to agree, so a strip with one step repainted isn't a repeat.
fn is_same_paint(earlier: [Lab], later: [Lab]) -> Bool {
  claim never panics

  // A long run may hold thousands of one owner's strips. Lightness alone tells most pairs apart.
  earlier.size == later.size
    and every at in 0..later.size {
      (later[at].lightness - earlier[at].lightness).abs() <= sure_lightness_gap
    }
    and every at in 0..later.size { color.distance(later[at], earlier[at]) <= repeat_limit }
}

pub fn is_repeated_by(earlier: Reading?, later: Reading?) -> Bool {
  earlier is some(first)
    and later is some(second)
    and first.owner == second.owner
    and first.scale == second.scale
    and is_same_paint(first.colors, second.colors)
}

// For each scan, returns the position of the scan that replaces it, or none if it's kept. A scan
// that matched no scale has no reading.
pub fn replacements(readings: [Reading?]) -> List<Int?> {
  claim result.size == readings.size

  // Nobody's work is lost: what replaces a scan is a later one that's kept, of the same owner and
  // scale, and it's within 3 units at every patch.
  claim every at, replacement in result {
    if replacement is some(later) {
      at < later < readings.size
        and result[later] is none
        and readings[at] is some(dropped)
        and readings[later] is some(kept)
        and dropped.owner == kept.owner
        and dropped.scale == kept.scale
        and dropped.colors.size == kept.colors.size
        and every step, reading in kept.colors {
          color.distance(reading, dropped.colors[step]) <= 3
        }
    }
  }

  // No repeat is missed: any two kept scans of one owner and scale differ by more than 3 units at
  // some patch.
  claim every later in 0..readings.size {
    every at in 0..later {
      if result[at] is none
          and result[later] is none
          and readings[at] is some(first)
          and readings[later] is some(second)
          and first.owner == second.owner
          and first.scale == second.scale
          and first.colors.size == second.colors.size {
        any step, reading in second.colors { color.distance(reading, first.colors[step]) > 3 }
      }
    }
  }

  var found: List<Int?> = List.filled(readings.size, none)
  var kept_by_owner = Map<Owner, List<Int>>()
  for at in reverse 0..readings.size {
    invariant every _, kept in kept_by_owner {
      every later in kept { at <= later < readings.size and found[later] is none }
    }

    invariant every index, replacement in found {
      if replacement is some(later) {
        index < later < readings.size
          and found[later] is none
          and is_repeated_by(readings[index], readings[later])
      }
    }

    invariant every index in 0..at { found[index] is none }
    invariant every later in at..readings.size {
      if found[later] is none and readings[later] is some(second) {
        kept_by_owner.get(second.owner) is some(kept) and kept.has(later)
      }
    }

    invariant every later in at..readings.size {
      every index in at..later {
        if found[index] is none and found[later] is none {
          not is_repeated_by(readings[index], readings[later])
        }
      }
    }

    reading = readings[at] else continue
    edit kept = kept_by_owner.get_or_insert(reading.owner, [])
    if kept.last_where(later => is_repeated_by(readings[at], readings[later])) is some(later) {
      found[at] = later
    } else {
      kept.push(at)
    }
  }

  found
}
