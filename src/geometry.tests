test "a rectangle has its top and left edges, but not the other two" {
  rect = Rect(-10.0, 20.0, 30.0, 5.0)
  expect rect.contains(Point(-10.0, 20.0)) and rect.contains(Point(19.9, 24.9))
  expect not rect.contains(Point(each(-10.1, 20.0), 22.0))
  expect not rect.contains(Point(0.0, each(19.9, 25.0)))
}

test "an empty rectangle contains nothing" (point: Point) {
  expect not Rect(point.x, point.y, 0.0, 0.0).contains(point)
}

test "the distance to a rectangle is to its nearest point" {
  rect = Rect(0.0, 0.0, 10.0, 20.0)
  expect rect.distance_to(Point(5.0, 5.0)) == 0.0
  expect rect.distance_to(each(Point(13.0, 24.0), Point(-3.0, -4.0), Point(5.0, 25.0))) == 5.0
}

// A corridor is the triangles between a corner of one of its ends and a side of the other. This
// works those out in whole numbers.
type Cell = (Int, Int)

fn turn(a: Cell, b: Cell, c: Cell) -> Int { (b.0 - a.0) * (c.1 - a.1) - (b.1 - a.1) * (c.0 - a.0) }

fn is_in_triangle(point: Cell, a: Cell, b: Cell, c: Cell) -> Bool {
  turns = [turn(a, b, point), turn(b, c, point), turn(c, a, point)]
  (turns.all(side => side >= 0) or turns.all(side => side <= 0))
    and min(a.0, min(b.0, c.0)) <= point.0 <= max(a.0, max(b.0, c.0))
    and min(a.1, min(b.1, c.1)) <= point.1 <= max(a.1, max(b.1, c.1))
}

fn is_in_fan(point: Cell, tips: [Cell; 4], corners: [Cell; 4]) -> Bool {
  tips.any(tip => {
    [0, 1, 2, 3].any(side => is_in_triangle(point, tip, corners[side], corners[(side + 1) % 4]))
  })
}

test "a corridor matches its triangles, from every side and from inside" {
  goal = Rect(-1.0, 0.0, 3.0, 1.0)
  corners = [(-2, -1), (3, -1), (3, 2), (-2, 2)]  // These include a margin of 1.
  grid = List.filled_by(15 * 15, index => (index % 15 - 7, index / 15 - 7))
  for from in grid {
    (x, y) = from
    around = [(x - 2, y - 2), (x + 2, y - 2), (x + 2, y + 2), (x - 2, y + 2)]
    for to in grid {
      expected = is_in_fan(to, around, corners) or is_in_fan(to, corners, around)
      origin = Point(F64(from.0), F64(from.1))
      expect is_in_corridor(Point(F64(to.0), F64(to.1)), origin, goal, 1.0) == expected
    }
  }
}
