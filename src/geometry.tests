test "a rectangle has its top and left edges, but not the other two" {
  rect = Rect(-10.0, 20.0, 30.0, 5.0)
  expect rect.contains(Point(-10.0, 20.0)) and rect.contains(Point(19.9, 24.9))
  expect not rect.contains(Point(each(-10.1, 20.0), 22.0))
  expect not rect.contains(Point(0.0, each(19.9, 25.0)))
}

test "an empty rectangle contains nothing" (point: Point) {
  expect not Rect(point.x, point.y, 0.0, 0.0).contains(point)
}
