const tea = Extent {
  x: Reach { min: 0, max: 100 },
  y: Reach { min: -30, max: 30 },
  z: Reach { min: -40, max: 0 },
}

test "a half goes toward max, on either side of zero" {
  expect Reach { min: 0, max: 0.001 }.position(50) == 0.001
  expect Reach { min: 0, max: 0.001 }.position(49) == 0
  expect Reach { min: -30.001, max: 20 }.position(50) == -5
  expect Reach { min: -40, max: 0.001 }.position(50) == -19.999
  expect Reach { min: -100_000, max: 100_000 }.position(99) == 98_000
}

test "each range is measured on its own axis, and may reach past the product" {
  label = Bounds {
    x: :measured(:measured(100, -70), :measured(100, -10), "max-70..max-10"),
    z: :measured(:fixed(-5), :measured(100, 5), "-5..max+5"),
  }

  expect label.on(tea) == Zone { x: Span { low: 30, high: 90 }, z: Span { low: -5, high: 5 } }
  expect label.on(none) fails :no_extent
}

test "a box with no measured end needs no extent" (x: Span, extent: Extent?) {
  expect Bounds { x: :fixed(x) }.on(extent) == Zone { x }
}

test "a range can't come out flat or backward" {
  offset: Length = each(30, 30.001)
  middle = Bounds { y: :measured(:measured(0, offset), :fixed(0), "the word") }
  expect middle.on(tea) fails :flat_or_backward(_, _, _)
}
