// Points and rectangles, in the caller's pixels.

pub type Coordinate = F64 where it.is_finite()
pub type Length = F64 where it.is_finite() and it >= 0.0

pub data Point { x: Coordinate, y: Coordinate }

// x and y are those of the top left corner.
pub data Rect { x: Coordinate, y: Coordinate, width: Length, height: Length }

pub fn Point.new(x: Coordinate, y: Coordinate) -> Point { Point { x, y } }

pub fn Rect.new(x: Coordinate, y: Coordinate, width: Length, height: Length) -> Rect {
  Rect { x, y, width, height }
}

// The right and bottom edges are outside, so that buttons that touch don't share a point.
pub fn Rect.contains(self, point: Point) -> Bool {
  @x <= point.x < @x + @width and @y <= point.y < @y + @height
}

pub fn Point.distance_to(self, other: Point) -> F64 { (@x - other.x).hypot(@y - other.y) }

// This is zero for a point that's inside.
pub fn Rect.distance_to(self, point: Point) -> F64 {
  gap(point.x, @x, @x + @width).hypot(gap(point.y, @y, @y + @height))
}

fn gap(value: F64, low: F64, high: F64) -> F64 {
  if value < low { low - value } else if value > high { value - high } else { 0.0 }
}

// Whether a point is on some straight path from the origin to the goal, which is widened by the
// margin on every side. That's so if the ray from the origin through the point meets the goal, at
// the point or beyond it.
pub fn is_in_corridor(point: Point, origin: Point, goal: Rect, margin: F64) -> Bool {
  if point == origin { return true }

  left = goal.x - origin.x
  top = goal.y - origin.y
  (x_in, x_out) =
    overlap(point.x - origin.x, left - margin, left + goal.width + margin) else return false
  (y_in, y_out) =
    overlap(point.y - origin.y, top - margin, top + goal.height + margin) else return false
  max(1.0, max(x_in, y_in)) <= min(x_out, y_out)
}

// The least and the greatest t for which low <= t * step <= high.
fn overlap(step: F64, low: F64, high: F64) -> (F64, F64)? {
  if step > 0.0 { return (low / step, high / step) }
  if step < 0.0 { return (high / step, low / step) }
  if low <= 0.0 <= high { (-F64.infinity(), F64.infinity()) } else { none }
}
