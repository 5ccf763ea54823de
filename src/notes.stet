// Words the comments that the corrected file gains, which are called notes, and reads them back.

const prefix = "# swatch:"

// A note that's read back has its strip's number of rows between its start and its end.
const reversed_start = "{prefix} scanned backward, so the readings of the next "
const reversed_end = " rows were reversed"
const found_start = "{prefix} found a strip of "
const found_end = " rows by its colors"

pub fn reversed(rows: Int) -> Text { "{reversed_start}{rows}{reversed_end}" }

pub fn found_by_color(rows: Int) -> Text { "{found_start}{rows}{found_end}" }

pub fn left_out(rows: Int) -> Text {
  "{prefix} left out a scan of {rows.with_noun("row", "rows")}, which a later scan repeats"
}

// That includes one that was written by hand, such as "# swatch: strip".
pub fn is_note(line: Str) -> Bool { line.starts_with(prefix) }

fn count_between(line: Str, start: Str, end: Str) -> Int? {
  line.strip_prefix(start)?.strip_suffix(end)?.to_int()
}

// How many of the rows below it this line says were reversed, or found by their colors.
pub fn row_count(line: Str) -> Int? {
  count = count_between(line, reversed_start, reversed_end)
    else try count_between(line, found_start, found_end)
  if count > 0 { count } else { none }
}
