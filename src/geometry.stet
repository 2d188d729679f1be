// Points and rectangles, in the caller's pixels.

pub type Coordinate = F64 where it.is_finite()
pub type Length = F64 where it.is_finite() and it >= 0.0

pub data Point { x: Coordinate, y: Coordinate }

// x and y are those of the top left corner.
pub data Rect { x: Coordinate, y: Coordinate, width: Length, height: Length }

pub fn Point.new(x: Coordinate, y: Coordinate) -> Point { Point { x, y } }

pub fn Rect.new(x: Coordinate, y: Coordinate, width: Length, height: Length) -> Rect {
  Rect { x, y, width, height }
}

// The right and bottom edges are outside, so that buttons that touch don't share a point.
pub fn Rect.contains(self, point: Point) -> Bool {
  @x <= point.x < @x + @width and @y <= point.y < @y + @height
}

pub fn Point.distance_to(self, other: Point) -> F64 { (@x - other.x).hypot(@y - other.y) }
