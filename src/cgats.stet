// Reads the CGATS text that color meters write: keyword lines, a declared column list, and rows.
// Every value stays as the text that it was written with.
import unicode

// What's wrong with a file, and on which line, counting from 1.
pub data Problem { line: Int, message: Text }

// A cell is as it was written, with any quotes. A comment begins with its #, or is empty.
pub data Row { line: Int, cells: List<Text>, comment: Text }

pub data Keyword { line: Int, name: Text, value: Text, comment: Text }

// `line` is where the rows begin, at BEGIN_DATA. Keywords and columns are named in capitals.
pub data Table { line: Int, keywords: List<Keyword>, columns: List<Text>, rows: List<Row> }

pub data Document { lines: List<Text>, line_ending: Text, tables: List<Table> }

pub spec fn all_rows(tables: [Table]) -> List<Row> { tables.flat_map(source => source.rows) }

pub spec fn all_keywords(tables: [Table]) -> List<Keyword> {
  tables.flat_map(source => source.keywords)
}

// The rows are in the order of their lines, and each has its line to itself.
pub spec fn have_own_lines(rows: [Row], keywords: [Keyword]) -> Bool {
  every at, row in rows {
    every earlier in 0..at { rows[earlier].line < row.line }
      and every keyword in keywords { keyword.line != row.line }
  }
}

// The row is what the line with its number says.
pub spec fn Row.is_read_from(self, lines: [Text]) -> Bool {
  1 <= @line <= lines.size and split_line(@line, lines[@line - 1]) returns row and row == self
}

const blanks = ascii_set(" \t")

// Returns the position just after the quote that closes the one at `start`. Two quotes in a row
// stand for one, and don't close it.
fn end_of_quoted(text: Str, start: Int) -> Int? {
  var at = start + 1
  loop {
    at += 1 + try text.bytes[at..].find('"')
    if text.get(at) != '"' { return at }
    at += 1
  }
}

fn split_line(line: Int, text: Str) -> Row {
  var cells = List<Text>(), at = text.skip(0, blanks)
  while at < text.size and text[at] != '#' {
    end = if text[at] == '"' {
      end_of_quoted(text, at) else fail Problem { line, message: "a quote is never closed" }
    } else {
      at + (text[at..].find_in(blanks) else text.size - at)
    }

    cells.push(text[at..end])
    at = text.skip(end, blanks)
  }

  Row { line, cells, comment: text[at..] }
}

// Returns what a cell says, without its quotes or the spaces just inside them.
pub fn unquoted(cell: Str) -> Text {
  inside = cell.strip_prefix("\"")?.strip_suffix("\"") else return cell
  inside.trim().replace("\"\"", "\"")
}

pub fn Table.column(self, name: Str) -> Int? { @columns.find_where(column => column == name) }

// Fails if the table gives the keyword two different values, since either might be meant.
pub fn Table.keyword(self, name: Str) -> Keyword? {
  first = try @keywords.first_where(keyword => keyword.name == name)
  for other in @keywords {
    if other.name == name and unicode.name_key(other.value) != unicode.name_key(first.value) {
      fail Problem { line: other.line, message: "{name} has another value on line {first.line}" }
    }
  }

  first
}

fn Table.check_count(self, name: Str, actual: Int, noun: Str) {
  declared = @keyword(name) else return
  if declared.value.to_int() != actual {
    counted = actual.with_noun(noun, "{noun}s")
    fail Problem {
      line: declared.line,
      message: "{name} is {declared.value}, but the table has {counted}",
    }
  }
}

// The part of a table that a line is in.
table Part       | awaited: Str {
  between_tables | "BEGIN_DATA"
  keywords       | "BEGIN_DATA"
  columns        | "END_DATA_FORMAT"
  rows           | "END_DATA"
}

type Reader { part: Part = :between_tables, current: Table = empty_table(), done: List<Table> = [] }

fn empty_table() -> Table { Table { line: 0, keywords: [], columns: [], rows: [] } }

spec fn Reader.rows(self) -> List<Row> { all_rows(@done) + @current.rows }

spec fn Reader.keywords(self) -> List<Keyword> { all_keywords(@done) + @current.keywords }

fn Reader.read_columns(edit self, line: Int, names: [Text]) {
  claim @rows() == (old self).rows() and @keywords() == (old self).keywords()

  @part = :columns
  for at, written in names {
    name = unquoted(written).upper_ascii()
    if name == "END_DATA_FORMAT" and at == names.size - 1 {
      @part = :keywords
    } else if name is "BEGIN_DATA" | "END_DATA_FORMAT" {
      fail Problem { line, message: "the column list has to end with END_DATA_FORMAT" }
    } else if @current.columns.has(name) {
      fail Problem { line, message: "the column {name} is declared twice" }
    } else {
      @current.columns.push(name)
    }
  }
}

// Whether a comment may be the end of a label's name, as in STUDENT Student #1.
fn is_name_cut_short(keyword: Str, values: [Text], comment: Str) -> Bool {
  is_in_quotes = not values.is_empty() and values.all(cell => cell.starts_with("\""))
  keyword is "STUDENT" | "SCALE" | "STRIP"
    and not is_in_quotes
    and comment.get(1) is some('0'..='9')
}

fn Reader.read_keyword(edit self, line: Int, name: Str, values: [Text], comment: Str) {
  claim @rows() == (old self).rows()
  claim every keyword in @keywords() { keyword.line == line or (old self).keywords().has(keyword) }

  @part = :keywords
  match name {
    "BEGIN_DATA_FORMAT" => {
      if not @current.columns.is_empty() {
        fail Problem { line, message: "the table already has a column list" }
      }

      @read_columns(line, values)
    }
    "BEGIN_DATA" => {
      if @current.columns.is_empty() {
        fail Problem { line, message: "no columns are declared before BEGIN_DATA" }
      }

      if not values.is_empty() {
        fail Problem { line, message: "BEGIN_DATA has to be alone on its line" }
      }

      @current.line = line
      @part = :rows
    }
    "END_DATA" | "END_DATA_FORMAT" => fail Problem { line, message: "{name} has nothing to end" }
    else => {
      if is_name_cut_short(name, values, comment) {
        fail Problem {
          line,
          message: "{comment} would be read as a comment, so put the name in quotes",
        }
      }

      value = values.map(cell => unquoted(cell)).join(" ")
      @current.keywords.push(Keyword { line, name, value, comment })
    }
  }
}

fn Reader.read_row(edit self, take row: Row) {
  claim @rows() == (old self).rows() or @rows() == (old self).rows() + [old row]
  claim @keywords() == (old self).keywords()

  if row.cells is [only] and only.equals_no_case_ascii("END_DATA") {
    @current.check_count("NUMBER_OF_FIELDS", @current.columns.size, "column")
    @current.check_count("NUMBER_OF_SETS", @current.rows.size, "row")
    @done.push(replace(edit @current, empty_table()))
    @part = :between_tables
  } else if row.cells.size == @current.columns.size {
    @current.rows.push(row)
  } else {
    values = row.cells.size.with_noun("value", "values")
    columns = @current.columns.size.with_noun("column", "columns")
    fail Problem { line: row.line, message: "the row has {values}, but the table has {columns}" }
  }
}

pub fn parse(text: Str) -> Document {
  claim if succeeds {
    have_own_lines(all_rows(result.tables), all_keywords(result.tables))
  }

  claim if succeeds {
    every row in all_rows(result.tables) { row.is_read_from(result.lines) }
  }

  line_ending = if text.contains("\r\n") { "\r\n" } else { "\n" }
  unix_text = text.replace("\r\n", "\n").replace("\r", "\n")

  // Files that were joined end to end may each begin with a byte order mark.
  lines: List<Text> = unix_text.lines().map(line => copy line.trim_prefix("\u{feff}"))
  var reader = Reader {}
  for index, line in lines {
    invariant every row in reader.rows() { row.line <= index and row.is_read_from(lines) }
    invariant every keyword in reader.keywords() { keyword.line <= index }
    invariant have_own_lines(reader.rows(), reader.keywords())

    row = split_line(index + 1, line)
    first = row.cells.first() else continue
    match reader.part {
      :between_tables | :keywords =>
        reader.read_keyword(row.line, first.upper_ascii(), row.cells[1..], row.comment)
      :columns => reader.read_columns(row.line, row.cells)
      :rows => reader.read_row(row)
    }
  }

  if reader.part != :between_tables or reader.done.is_empty() {
    fail Problem {
      line: max(lines.size, 1),
      message: "the file ends where {reader.part.awaited} is expected",
    }
  }

  if reader.done.all(found => found.rows.is_empty()) {
    fail Problem { line: reader.done[0].line, message: "the file has no rows" }
  }

  Document { lines, line_ending, tables: reader.done }
}
