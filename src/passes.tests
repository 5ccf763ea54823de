import ./matching { Verdict }
import ./samples { Naming, color_table, every_length, gray_rows, review_file }

// The verdicts on Ana's grays of these numbers and lightnesses, as in "1 40, 2 43", among scales of
// 3, 4 and 7 steps.
fn numbered_verdicts(listed: Str) -> List<Verdict> {
  targets = every_length.filter(row => row.cut(' ').0 is "Gray3" | "Gray4" | "Gray7")
  text = "STUDENT Ana\n" + color_table("SAMPLE_ID", gray_rows(listed))
  review_file(targets, text).map(scan => scan.verdict)
}

test "a strip that skipped a patch isn't cut into passes, and no pass may skip one" {
  expect numbered_verdicts("1 40, 2 43, 3 46, 5 40, 6 43, 7 46") == [:miscounted(2)]
  expect numbered_verdicts("1 40, 2 43, 4 49, 21 40, 22 43, 24 49") is [:miscounted(_)]

  // This gap is between the passes, and spans no scale.
  expect numbered_verdicts("1 40, 2 43, 3 46, 21 40, 22 43, 23 46")
    is [:matched(_, _), :matched(_, _)]
}

test "a pass that skipped a patch isn't graded, whatever the other is named" (
  own: Naming,
  other: (Naming, Naming),
  is_first: Bool,
) {
  skipping = "{own.cell(1)} 40, {own.cell(2)} 43, {own.cell(4)} 46"
  rest = "Black 40, {other.0.cell(2)} 43, {other.1.cell(3)} 46"
  found = numbered_verdicts(if is_first { "{skipping}, {rest}" } else { "{rest}, {skipping}" })
  expect found.all(verdict => verdict is not :matched(_, _)) == own.has_numbers()
}

test "letters are patch numbers in a pass that has no A of its own" {
  expect numbered_verdicts("A1 40, B1 43, C1 46, E1 40, F1 43, H1 46") is [:miscounted(_)]
}

test "a pass whose names share a number has read no patch twice" {
  expect numbered_verdicts("Black 40, Gray 43, White 46, B3 40, B7 43, C7 46")
    is [:matched(_, _), :matched(_, _)]
}

fn scales_matched(assigned: Str, listed: Str) -> List<Int?> {
  text = color_table("SAMPLE_ID", gray_rows(listed))
  review_file(gray_rows(assigned), text).map(scan => scan.scale())
}

test "passes replace a scale that's matched whole if they fit any better, even under a name" {
  listed = "A1 10, A2 20, A3 10, A4 20"
  twice = "Two 10, Two 20, Four 10, Four 20, Four 10"
  expect scales_matched("{twice}, Four 20.000001", listed) == [0, 0]
  expect scales_matched("{twice}, Four 20", listed) == [1]
}

test "of two ways to make passes that fit as well, the first scale's is taken" {
  listed = "1 10, 2 20, 3 10, 4 20, 5 10, 6 20, 7 10, 8 20"
  (two, four) = ("Two 10, Two 20", "Four 10, Four 20, Four 10, Four 20")
  expect scales_matched("Pale 80, Pale 90, {two}, {four}", listed) == [1, 1, 1, 1]
  expect scales_matched("Pale 80, Pale 90, {four}, {two}", listed) == [1, 1]
}
