// Points and rectangles, in the caller's pixels.

pub type Coordinate = F64 where it.is_finite()
pub type Length = F64 where it.is_finite() and it >= 0.0

pub data Point { x: Coordinate, y: Coordinate }

// x and y are those of the top left corner.
pub data Rect { x: Coordinate, y: Coordinate, width: Length, height: Length }

pub fn Point.new(x: Coordinate, y: Coordinate) -> Point { Point { x, y } }

pub fn Rect.new(x: Coordinate, y: Coordinate, width: Length, height: Length) -> Rect {
  Rect { x, y, width, height }
}

// The right and bottom edges are outside, so that buttons that touch don't share a point.
pub fn Rect.contains(self, point: Point) -> Bool {
  @x <= point.x < @x + @width and @y <= point.y < @y + @height
}

pub fn Point.distance_to(self, other: Point) -> F64 { (@x - other.x).hypot(@y - other.y) }

// This is zero for a point that's inside.
pub fn Rect.distance_to(self, point: Point) -> F64 {
  gap(point.x, @x, @x + @width).hypot(gap(point.y, @y, @y + @height))
}

fn gap(value: F64, low: F64, high: F64) -> F64 {
  if value < low { low - value } else if value > high { value - high } else { 0.0 }
}

// How far a corridor reaches around its origin. A mouse reports whole pixels, so a straight path
// can look one pixel off, and a hand adds about as much. Any more would often hold up the neighbors
// of someone who's only browsing.
const origin_margin = 2.0

// Whether a point is on some straight path from around the origin to the goal, which is widened by
// the margin on every side. Think of a box that slides and grows from the one into the other. The
// point is in the corridor if at some part of the way it's within all four of the box's sides.
pub fn is_in_corridor(point: Point, origin: Point, goal: Rect, margin: F64) -> Bool {
  at_origin = Rect(origin.x, origin.y, 0.0, 0.0).depths(point, origin_margin)
  at_goal = goal.depths(point, margin)

  var earliest = 0.0, latest = 1.0
  for side, start in at_origin {
    end = at_goal[side]
    if start < 0.0 and end < 0.0 { return false }
    if start < 0.0 { earliest = max(earliest, start / (start - end)) }
    if end < 0.0 { latest = min(latest, start / (start - end)) }
  }

  earliest <= latest
}

// How far a point is inside each side of the widened rectangle. It's negative if it's outside.
fn Rect.depths(self, point: Point, margin: F64) -> [F64; 4] {
  x = point.x - @x
  y = point.y - @y
  [x + margin, @width - x + margin, y + margin, @height - y + margin]
}
