import ./assignment
import ./samples { table_text }

// Corrects a file for an assignment of one gray scale.
fn correct(text: Str) -> Text {
  targets = table_text("SCALE LAB_L LAB_A LAB_B", "Gray 20 0 0\nGray 50 0 0\nGray 80 0 0")
  document = cgats.parse(text)
  write(
    document,
    scans.review(assignment.read_scales(cgats.parse(targets)), strips.read_strips(document)),
  )
}

const columns = "SAMPLE_ID RGB_R LAB_L LAB_A LAB_B SPECTRAL_400"

test "whole readings move with their digits, and names and device values stay" {
  scanned = """
    A1\t51\t080.10\t-0.00\t+.5\t0.61230  # glossy
    A2  128  5E1  "0"  0,10  0.2
    A3 204 20.123456789012345678 1. 0 n/a
    """
  expected = """
    # swatch: scanned backward, so the readings of the next 3 rows were reversed
    A1\t51\t20.123456789012345678\t1.\t0\tn/a
    A2 128 5E1 "0" 0,10 0.2
    A3 204 080.10 -0.00 +.5 0.61230 # glossy
    """
  expect correct(table_text(columns, scanned)) == table_text(columns, expected)
}

test "all else is kept as it was, even a backward strip that's a patch short" {
  rows = "  A1  1 20 0 0 x\n# wet\n\nA2 1 50 0 0 x \nA3 1 80 0 0 x\nB1 1 80 0 0 x\nB2 1 20 0 0 x"
  text = "IT8.7/2\nODD  \"a  b\" # c\n{table_text(columns, rows)}# end\n".replace(
    "\n",
    each("\n", "\r\n"),
  )
  expect correct(text) == text
}
