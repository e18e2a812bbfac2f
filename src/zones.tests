const label = Zone {
  x: Span { low: 0, high: 10 },
  y: Span { low: 20, high: 30 },
  z: Span { low: -5, high: 5 },
}

test "a zone includes its faces, and nothing beyond them" {
  expect label.contains(Point { x: 0, y: 30, z: -5 })
  expect not label.contains(Point { x: -0.001, y: 30, z: -5 })
  expect not label.contains(Point { x: 0, y: 30.001, z: -5 })
  expect not label.contains(Point { x: 0, y: 30, z: -5.001 })
}

test "a zone with no bounds has every point" (point: Point) { expect Zone {}.contains(point) }

test "zones that only touch don't overlap" {
  expect not label.overlaps(Zone { x: Span { low: 10, high: 20 } })
  expect label.overlaps(Zone { x: Span { low: 9.999, high: 20 } })
  expect label.overlaps(label)
}
