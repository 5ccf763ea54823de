// Finds the way to cut some rows into consecutive pieces, if there's just one. A cut is the number
// of rows above it.

// How many ways there are to make pieces of the rows above a cut. If there's one, `last_start` is
// where its last piece begins.
type Ways = no_way | one(last_start: Int) | several

// `earlier` has the ways for each cut above this one.
fn next_ways(earlier: [Ways], longest: Size, is_piece: fn(Int, Int) -> Bool) -> Ways {
  end = earlier.size
  var found = Ways.no_way
  for start in reverse max(end - longest, 0)..end {
    if earlier[start] is :no_way or not is_piece(start, end) { continue }
    if earlier[start] is :several or found is :one(_) { return :several }
    found = :one(start)
  }

  found
}

// Returns the cuts, from 0 to `size`. The rows between each and the next are at most `longest`, and
// pass `is_piece`.
pub fn only_way(size: Size, longest: Size, is_piece: fn(Int, Int) -> Bool) -> List<Int>? {
  var ways: List<Ways> = [:one(0)]
  for _ in 0..size { ways.push(next_ways(ways, longest, is_piece)) }

  var cuts: List<Int> = [size], end: Int = size
  while end > 0 {
    :one(start) = ways[end] else return none
    cuts.push(start)
    end = start
  }

  cuts.reversed()
}
