import ./color { Coordinate }
import ./samples { grays }

const gray: List<Lab> = grays([10, 30, 50, 70, 90])

fn reds(lightnesses: [Coordinate], a: Coordinate) -> List<Lab> {
  lightnesses.map(lightness => Lab { lightness, a, b: 0 })
}

test "a strip is matched to its scale, either way round" {
  scales = [reds([10, 30, 50, 70, 90], 50), gray]
  painted = grays([11, 31, 51, 71, 91])
  fit = Fit { scale: 1, average: 1 }
  expect recognize(scales, painted) == :matched(fit, :as_scanned)
  expect recognize(scales, painted.reversed()) == :matched(fit, :reversed(48.2))
}

test "reversing has to gain 2 units" {
  scales = [grays([49, 51])]
  expect recognize(scales, grays([51, 49])) is :matched(_, :reversed(_))
  expect recognize(scales, grays([50.99, 49.01])) is :matched(_, :doubtful(_))
  expect recognize(scales, grays([50.5, 49.5])) is :matched(_, :as_scanned)
}

test "reversing has to cut the distance by a third" {
  scales = [grays([40, 60])]
  expect recognize(scales, grays([52, 48])) == :matched(Fit { scale: 0, average: 8 }, :reversed(12))
  expect recognize(scales, grays([51.9, 48.1]))
    == :matched(Fit { scale: 0, average: 11.9 }, :doubtful(8.1))
}

test "a tie leaves a strip as it was scanned" {
  expect recognize([grays([20, 80, 20])], grays([25, 80, 15])) is :matched(_, :as_scanned)
  expect recognize([gray, gray.reversed()], gray.reversed())
    == :matched(Fit { scale: 1, average: 0 }, :as_scanned)
}

test "a very dull red is still taken for red" {
  scales = [gray, reds([10, 30, 50, 70, 90], 50)]
  expect recognize(scales, reds([10, 30, 50, 70, 90], 15)) is :matched(Fit { scale: 1, .. }, _)
}

test "a strip with a patch too few or too many is miscounted" {
  expect recognize([gray], grays([10, 30, 70, 90])) == :miscounted(0)
  expect recognize([gray], grays([90, 70, 70, 50, 30, 10])) == :miscounted(0)
}

test "a short strip isn't passed off as a shorter scale" {
  expect recognize([reds([10, 30, 70, 90], 50), gray], grays([10, 30, 70, 90])) == :miscounted(1)
}

test "a poor strip isn't taken for a miscount of a finer scale" {
  finer = grays([10, 20, 30, 40, 50, 60, 70, 80, 90])
  expect recognize([finer, gray], grays([20, 40, 60, 80, 90])) is :matched(Fit { scale: 1, .. }, _)
}

test "a strip like no scale is unrecognized, unless it's labeled" {
  expect recognize([gray], reds([10, 30, 50, 70, 90], 20)) is :matched(_, _)
  stray = reds([10, 30, 50, 70, 90], 20.01)
  expect recognize([gray], stray) == :unrecognized
  expect recognize([gray], stray[..3]) == :unrecognized
  expect compare_with([stray, gray], 1, stray)
    == :matched(Fit { scale: 1, average: 20.01 }, :as_scanned)
  expect compare_with([stray[..3], gray], 1, stray[..3]) == :miscounted(1)
}

test "a miscount has to be 5 units more alike, and within 20" {
  short = grays([10, 30, 70, 90])  // It's 4 from the gray scale, which it lacks a step of.
  expect recognize([grays([19, 39, 79, 99]), gray], short) == :miscounted(1)
  expect recognize([grays([19, 39, 79, 98.9]), gray], short) is :matched(Fit { scale: 0, .. }, _)
  expect recognize([grays([50, 50])], grays([70])) == :miscounted(0)
  expect recognize([grays([50, 50])], grays([70.01])) == :unrecognized
}

test "of the scales with some number of steps, the most like is taken, and the first on a tie" {
  scales = [grays([50]), grays([40, 40]), grays([55, 55]), grays([45, 45])]
  expect likeliest_scale(scales, grays([50]), 2) == 2
  expect likeliest_scale(scales, grays([50]), 3) is none
  expect likeliest_scale(scales, grays([75]), 2) == 2
  expect likeliest_scale(scales, grays([75.01]), 2) is none
}
