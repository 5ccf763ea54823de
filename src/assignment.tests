import ./samples { table_text }

const columns = "SCALE LAB_L LAB_A LAB_B"

fn problem_in(text: Str) -> Text {
  _ = read_scales(cgats.parse(text)) catch e { return "{e.line}: {e.message}" }
  "none"
}

test "scales are named by a column or a keyword, and columns come in any order" {
  first = table_text(columns, "Gray 20 0 0\ngray 80 0 0\n\"Warm red\" 50 60 30")
  second = table_text("LAB_B NOTE LAB_L LAB_A", "-40 x 35.50 10")
  scales = read_scales(cgats.parse("{first}SCALE Blue\n{second}"))
  expect scales.map(scale => "{scale.name}: {scale.steps.size}")
    == ["Gray: 2", "Warm red: 1", "Blue: 1"]
  expect scales[2].targets() == [Lab { lightness: 35.5, a: 10, b: -40 }]
  expect scales[2].steps[0].written_lightness == "35.50"
}

test "a target needs a scale and a color" {
  expect problem_in(table_text("LAB_L LAB_A LAB_B", "1 2 3")) == "3: the target has no SCALE name"
  expect problem_in(table_text("SCALE LAB_L LAB_A", "Gray 2 3")) == "2: there's no LAB_B column"
  expect problem_in(table_text(columns, "Gray 1 NaN 3"))
    == "3: LAB_A is NaN, which isn't a number from -1000 to 1000"
}

test "two scales can't share a name" {
  gray = table_text(columns, "Gray 20 0 0")
  expect problem_in(gray + gray) == "7: the scale Gray was already given from line 3"
  expect problem_in(table_text(columns, "Gray 20 0 0\nRed 50 60 30\nGRAY 80 0 0"))
    == "5: the scale GRAY was already given from line 3"
}
