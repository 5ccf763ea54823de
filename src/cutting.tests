type Listed { pieces: [(Int, Int)], size: Size, longest: Size }

Listed is Rows {
  fn count(self) -> Size { @size }
  fn longest_piece(self) -> Size { @longest }
  fn is_piece(self, start: Int, end: Int) -> Bool { @pieces.has((start, end)) }
}

fn among(pieces: [(Int, Int)], size: Size, longest: Size = 9) -> List<Int>? {
  only_way(Listed { pieces, size, longest })
}

test "a piece that leads nowhere isn't a way" {
  expect among([(0, 2), (0, 3), (2, 4), (0, 4), (3, 5), (1, 5)], 5) == [0, 3, 5]
}

test "no row is left over, shared or made up" {
  expect among([(0, 2), each((2, 4), (3, 5), (1, 5), (2, 6))], 5) is none
}

test "two ways are too many, even if they end alike" {
  expect among([(0, 2), (2, 4), (0, 4), (4, 6)], 6) is none
  expect among([(0, 2), (2, 4), (0, 4), (4, 6)], 6, longest: 3) == [0, 2, 4, 6]
}

test "more ways than a number can count are too many" {
  pieces = List.filled_by(200, at => (at / 2, at / 2 + 1 + at % 2))
  expect among(pieces, 100) is none
}

fn all_ways(pieces: [(Int, Int)], end: Int) -> List<List<Int>> {
  if end == 0 { return [[0]] }
  last_pieces = pieces.filter(piece => piece.1 == end)
  last_pieces.flat_map(piece => all_ways(pieces, piece.0).map(cuts => cuts + [end]))
}

test "only_way agrees with listing all the ways, for every choice of pieces in four rows" {
  possible = List.filled_by(5, end => List.filled_by(end, start => (start, end))).join([])
  for choice in 0..(1 << possible.size) {
    var pieces = List<(Int, Int)>()
    for at, piece in possible {
      if ((choice >> at) & 1) == 1 { pieces.push(piece) }
    }

    ways = all_ways(pieces, 4)
    if ways is [only] { expect among(pieces, 4) == only } else { expect among(pieces, 4) is none }
  }
}
