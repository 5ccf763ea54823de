// Finds a patch that was read twice in a row.
import unicode
import ./naming { Position }

// Unless it's partway through a scan, it may only be where one scan ends and the next begins, as in
// A1 A2 A3 A3 A2 A1.
pub data Doubled { number: Int, is_mid_scan: Bool }

// A numbered name, and how many rows in a row have it.
type Visit { strip: Text, number: Int, rows: Int }

fn visits(names: [Position?]) -> List<Visit> {
  keys = names.map(name => name.map(known => (unicode.name_key(known.strip), known.number)))
  keys.chunks_by(key => copy key).filter_map(run => {
    (strip, number) = try run[0]
    Visit { strip, number, rows: run.size }
  })
}

// Whether the count keeps going the same way, along the same strip, through this visit.
fn counts_through(all: [Visit], at: Int) -> Bool {
  if at == 0 or at == all.size - 1 { return false }
  (before, visit, after) = (all[at - 1], all[at], all[at + 1])
  before.strip == visit.strip
    and after.strip == visit.strip
    and (before.number < visit.number < after.number or before.number > visit.number > after.number)
}

// A second column may give all of a strip's patches one name, such as "Gray 1", or one number.
fn only_names_strips(names: [Position?], all: [Visit]) -> Bool {
  names.all(name => name is not none)
    and all.all(visit => visit.rows > 1 and visit.strip.is_empty() == all[0].strip.is_empty())
}

// A patch that's doubled partway through a scan is returned before any other.
fn doubled_name(columns: [List<Position?>], used: [Position]) -> Doubled? {
  var found: Doubled? = none
  for names in columns {
    all = visits(names)

    is_used = names.filter_map(name => copy name) == used
    if not is_used and only_names_strips(names, all) { continue }
    for at, visit in all {
      if visit.rows == 1 { continue }
      doubled = Doubled { number: visit.number, is_mid_scan: counts_through(all, at) }
      if doubled.is_mid_scan { return doubled }
      if found is none { found = doubled }
    }
  }

  found
}

// These numbers were already taken for one scan, so a doubled one is partway through it.
fn doubled_number(numbers: [Int]) -> Doubled? {
  for at in 1..numbers.size {
    if numbers[at] == numbers[at - 1] { return Doubled { number: numbers[at], is_mid_scan: true } }
  }

  none
}

// `scan_numbers` are the ones that showed where the strip ends, if any did. Only they find the 2 in
// A1 A2 B2 B3, under one STRIP label. `columns` has each position column's names for the strip's
// rows, and `used` has those that it goes by. Only they find a doubled patch beside a "Paper" row.
pub fn find(scan_numbers: [Int], columns: [List<Position?>], used: [Position]) -> Doubled? {
  doubled_number(scan_numbers) else doubled_name(columns, used)
}
