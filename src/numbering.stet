// Tells from the numbers of patches where one scan ends and the next begins.

// How many of these numbers, from the first on, keep counting the same way, up or down.
fn run_size(numbers: [Int]) -> Int {
  claim min(numbers.size, 1) <= result <= numbers.size

  [first, second, ..] = numbers else return numbers.size
  for at in 1..numbers.size {
    goes_on = if first < second {
      numbers[at - 1] < numbers[at]
    } else {
      numbers[at - 1] > numbers[at]
    }

    if not goes_on { return at }
  }

  numbers.size
}

fn begins_evenly(run: [Int]) -> Bool {
  run is [first, second, third, ..] and second - first == third - second
}

// How many of these patches, from the first on, are one scan. A number where the count turns round
// could end this scan or begin the next, as the 1 in 3 1 2 3 4 could. It begins the next only if
// that's then the longer, and counts evenly from it.
pub fn first_scan_size(numbers: [Int]) -> Int {
  require numbers.size > 0
  claim 1 <= result <= numbers.size

  size = run_size(numbers)
  rest = numbers[size - 1..]
  next = rest[..run_size(rest)]
  if size > 1 and next.size > size and begins_evenly(next) { size - 1 } else { size }
}
