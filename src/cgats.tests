const sample = """
  CGATS.17
  # Print studio
  STUDENT "Ana ""Nita"" Ruiz"  # first year
  instrument i1 Pro
  NUMBER_OF_FIELDS 3
  BEGIN_DATA_FORMAT
  SAMPLE_NAME
  lab_l\tLAB_A
  END_DATA_FORMAT
  NUMBER_OF_SETS 2
  BEGIN_DATA
  "patch #1"\t050.10  -0.00

  A#2 +1e1 3,5 # smudged
  END_DATA
  """

const format = "BEGIN_DATA_FORMAT A B END_DATA_FORMAT\n"

fn problem_in(text: Str) -> Text {
  _ = parse(text) catch e { return "{e.line}: {e.message}" }
  "none"
}

test "keywords, columns and rows are read, whatever ends the lines" {
  document = parse(sample.replace("\n", each("\n", "\r\n", "\r")))
  expect document.tables.size == 1
  found = document.tables[0]
  expect found.keyword("STUDENT")?.value == `Ana "Nita" Ruiz`
  expect found.keyword("INSTRUMENT")?.value == "i1 Pro"
  expect found.columns == ["SAMPLE_NAME", "LAB_L", "LAB_A"]
  expect found.rows == [
    Row { line: 12, cells: [`"patch #1"`, "050.10", "-0.00"], comment: "" },
    Row { line: 14, cells: ["A#2", "+1e1", "3,5"], comment: "# smudged" },
  ]
}

test "each table of a joined file has its own keywords and columns" {
  tables = parse("{sample}\n\u{feff}{format}BEGIN_DATA\n1 2\nEND_DATA\n# the end\n").tables
  expect tables.map(found => found.columns.size) == [3, 2]
  expect tables[1].keyword("STUDENT") is none
}

test "a keyword may be given again, in any case" {
  found = parse("STUDENT Zoë\nstudent ZOË\n{format}BEGIN_DATA\n1 2\nEND_DATA").tables[0]
  expect found.keyword("STUDENT")?.value == "Zoë"
}

test "a file that was cut short is refused" {
  for size in 0..sample.size { expect parse(sample[..size]) fails Problem { .. } }
  expect problem_in("{sample}\nSTUDENT Ben") == "16: the file ends where BEGIN_DATA is expected"
  expect problem_in("{format}BEGIN_DATA\n1 2") == "3: the file ends where END_DATA is expected"
}

test "a table that contradicts its declarations is refused" {
  expect problem_in(sample.replace("SETS 2", "SETS 3"))
    == "10: NUMBER_OF_SETS is 3, but the table has 2 rows"
  expect problem_in(sample.replace("FIELDS 3", "FIELDS many"))
    == "5: NUMBER_OF_FIELDS is many, but the table has 3 columns"
  expect problem_in("NUMBER_OF_SETS 7\n{sample}")
    == "11: NUMBER_OF_SETS has another value on line 1"
  expect problem_in("{format}BEGIN_DATA\n1\nEND_DATA")
    == "3: the row has 1 value, but the table has 2 columns"
}

test "a malformed table is refused" {
  expect problem_in(`STUDENT "Ana`) == "1: a quote is never closed"
  expect problem_in("BEGIN_DATA_FORMAT A a") == "1: the column A is declared twice"
  expect problem_in("BEGIN_DATA_FORMAT A\nBEGIN_DATA")
    == "2: the column list has to end with END_DATA_FORMAT"
  expect problem_in("{format}{format}") == "2: the table already has a column list"
  expect problem_in("BEGIN_DATA") == "1: no columns are declared before BEGIN_DATA"
  expect problem_in("{format}BEGIN_DATA 1 2") == "2: BEGIN_DATA has to be alone on its line"
  expect problem_in("{format}BEGIN_DATA\nEND_DATA") == "2: the file has no rows"
  expect problem_in("{format}1 2\nEND_DATA") == "3: END_DATA has nothing to end"
}

table Name    | written: Str | is_label: Bool {
  student     | "STUDENT"    | true
  lower_scale | "scale"      | true
  strip       | "\tStrip"    | true
  other       | "SERIAL"     | false
  longer      | "STUDENTS"   | false
}

table Word | written: Str | meant: Str | is_quoted: Bool {
  bare     | "Ana"        | "Ana"      | false
  joined   | "Ana#1"      | "Ana#1"    | false
  quoted   | `"Ana #1"`   | "Ana #1"   | true
  empty    | `""`         | ""         | true
}

table Comment | written: Str | is_number: Bool {
  absent      | ""           | false
  number      | "#7"         | true
  ordinal     | "#02nd try"  | true
  spaced      | "# 2"        | false
  sign        | "#"          | false
  word        | "#a1"        | false
  two_signs   | "##1"        | false
}

test "no label loses its number to a comment, and every other keyword line is read" (
  words: List<Word>,
  is_below_columns: Bool,
) {
  (name, comment) = (each(Name.all), each(Comment.all))
  line = "{name.written} {words.map(word => word.written).join(" ")} {comment.written}\n"
  text = "{if is_below_columns { format + line } else { line + format }}BEGIN_DATA\n1 2\nEND_DATA"
  is_in_quotes = not words.is_empty() and words.all(word => word.is_quoted)
  if name.is_label and comment.is_number and not is_in_quotes {
    expect problem_in(text).starts_with(if is_below_columns { "2: " } else { "1: " })
    expect problem_in(text).ends_with("put the name in quotes")
  } else {
    [keyword] = parse(text).tables[0].keywords else panic("there's one keyword line")
    expect keyword.value == words.map(word => word.meant).join(" ")
    expect keyword.comment == comment.written
  }
}
