// Finds the way to cut some rows into consecutive pieces, if there's just one. A cut is the number
// of rows above it.

pub trait Rows {
  count(self) -> Size
  longest_piece(self) -> Size  // No longer one is tried.
  is_piece(self, start: Int, end: Int) -> Bool
}

// The cuts go up from 0 to the count of rows, and there's a piece between each and the next.
pub spec fn is_way<R: Rows>(rows: R, cuts: [Int]) -> Bool {
  size = rows.count()
  cuts.size > 0 and cuts[0] == 0 and cuts[cuts.size - 1] == size and every at in 1..cuts.size {
    0 <= cuts[at - 1] < cuts[at] <= size and rows.is_piece(cuts[at - 1], cuts[at])
  }
}

// How many ways there are for the rows above `end`, whose last piece begins at `start` or later.
pub spec fn way_count<R: Rows>(rows: R, start: Size, end: Size) -> Int {
  decreases (end, end - start)
  claim result >= 0

  if end == 0 { return 1 }
  if start >= end { return 0 }
  later = way_count(rows, start + 1, end)
  if end - start > rows.longest_piece() or not rows.is_piece(start, end) { return later }
  later + way_count(rows, 0, start)
}

// How many ways there are to make pieces of the rows above a cut. If there's one, `last_start` is
// where its last piece begins.
type Ways = no_way | one(last_start: Int) | several

spec fn Ways.is_right<R: Rows>(self, rows: R, end: Size) -> Bool {
  count = way_count(rows, 0, end)
  match self {
    :no_way => count == 0
    :one(start) => count == 1
      and if end > 0 {
        0 <= start < end and rows.is_piece(start, end) and way_count(rows, 0, start) == 1
      }
    :several => count > 1
  }
}

// `earlier` has the ways for each cut above this one.
fn next_ways<R: Rows>(rows: R, earlier: [Ways]) -> Ways {
  proved require earlier.size > 0
  proved require every cut, ways in earlier { ways.is_right(rows, cut) }
  claim result.is_right(rows, earlier.size)

  end = earlier.size
  prove every start in 0..=end { way_count(rows, start, end) <= way_count(rows, 0, end) }

  var found = Ways.no_way
  for start in reverse max(end - rows.longest_piece(), 0)..end {
    invariant match found {
      :no_way => way_count(rows, start, end) == 0
      :one(last) => way_count(rows, start, end) == 1
        and 0 <= last < end
        and rows.is_piece(last, end)
        and earlier[last] is :one(_)
      :several => false
    }

    if earlier[start] is :no_way or not rows.is_piece(start, end) { continue }
    prove way_count(rows, start, end) == way_count(rows, start + 1, end) + way_count(rows, 0, start)
    if earlier[start] is :several or found is :one(_) { return :several }
    found = :one(start)
  }

  found
}

// Returns the cuts, from the one above the first row to the one below the last.
pub fn only_way<R: Rows>(rows: R) -> List<Int>? {
  claim (result is not none) == (way_count(rows, 0, rows.count()) == 1)
  claim if result is some(found) { is_way(rows, found) }

  size = rows.count()
  var ways: List<Ways> = [:one(0)]
  for done in 0..size {
    // Each cut so far has an entry.
    invariant ways.size == done + 1

    // Each entry agrees with the full count.
    invariant every cut, known in ways { known.is_right(rows, cut) }

    ways.push(next_ways(rows, ways))
  }

  var cuts: List<Int> = [size], end: Int = size
  while end > 0 {
    invariant 0 <= end <= size and cuts.size > 0 and cuts[0] == size and cuts[cuts.size - 1] == end
    invariant end == size or (ways[size] is :one(_) and ways[end] is :one(_))
    invariant every at in 1..cuts.size {
      0 <= cuts[at] < cuts[at - 1] <= size and rows.is_piece(cuts[at], cuts[at - 1])
    }

    :one(start) = ways[end] else return none
    cuts.push(start)
    end = start
  }

  cuts.reversed()
}
