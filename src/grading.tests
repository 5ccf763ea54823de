const target = Lab { lightness: 47.1, a: 30, b: 40 }
const allowed = Tolerances { lightness: 3, chroma: 5 }

test "a step that's just at a tolerance passes" {
  expect faults(target, Lab { lightness: each(44.1, 50.1), a: 27, b: 36 }, allowed) == []
}

test "a step that's just past a tolerance is faulted" {
  expect faults(target, Lab { ..target, lightness: 50.100001 }, allowed) == [:too_light]
  expect faults(target, Lab { ..target, lightness: 44.099999 }, allowed) == [:too_dark]
  expect faults(target, Lab { ..target, a: 27, b: 35.9999 }, allowed) == [:too_dull]
}

expect faults(target, Lab { lightness: 20, a: 3, b: 4 }, allowed) == [:too_dark, :too_dull]
expect faults(target, Lab { ..target, a: 60, b: 80 }, allowed) == []
