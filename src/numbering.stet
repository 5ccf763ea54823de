// Tells from the numbers of patches where each scan ends, and whether it skipped any.

// How many of these numbers, from the first on, keep counting the same way, up or down. A number
// that comes again at once is part of the sequence only if the count goes on after it.
fn sequence_size(numbers: [Int]) -> Int {
  claim min(numbers.size, 1) <= result <= numbers.size

  [first, second, ..] = numbers else return numbers.size
  if first == second { return 1 }
  var size = 2
  for at in 2..numbers.size {
    if numbers[at] == numbers[at - 1] { continue }
    if (numbers[at - 1] < numbers[at]) != (first < second) { break }
    size = at + 1
  }

  size
}

// A sequence is more complete if it covers more patches, or as many in fewer readings.
fn completeness(sequence: [Int]) -> (Int, Int) { (Set.of(sequence).size, -sequence.size) }

fn begins_evenly(sequence: [Int]) -> Bool {
  sequence is [first, second, third, ..] and second - first == third - second
}

// How many of these patches, from the first on, are one scan. A number where the count turns round
// could end this scan or begin the next, as the 1 in 3 1 2 3 4 could. It begins the next only if
// that's then the more complete, and counts evenly from it.
pub fn first_scan_size(numbers: [Int]) -> Int {
  require numbers.size > 0
  claim 1 <= result <= numbers.size

  size = sequence_size(numbers)
  if size == 1 { return 1 }
  rest = numbers[size - 1..]
  next = rest[..sequence_size(rest)]
  if begins_evenly(next) and completeness(next) > completeness(numbers[..size]) {
    sequence_size(numbers[..size - 1])
  } else {
    size
  }
}

// How many patches there are from a scan's lowest number to its highest, if its numbers go up or
// down by unequal amounts, as in 1 2 4 5.
pub fn uneven_span(numbers: [Int]) -> Int? {
  if numbers.size < 3 { return none }
  gaps = List.filled_by(numbers.size - 1, at => numbers[at + 1] - numbers[at])
  goes_one_way = gaps.all(gap => gap > 0) or gaps.all(gap => gap < 0)
  if not goes_one_way or gaps.all(gap => gap == gaps[0]) { return none }
  (numbers[numbers.size - 1] - numbers[0]).abs().checked_add(1)
}
