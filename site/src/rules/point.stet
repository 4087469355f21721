// A place on the stage. Center stage is (0, 0), the floor's edge is 1 away, and y points down.
pub data Point { x: F64 = 0.0, y: F64 = 0.0 }
pub Point is vector

// A bearing is in radians, clockwise from the top.
pub fn Point.polar(bearing: F64, radius: F64) -> Point {
  Point { x: radius * bearing.sin(), y: -radius * bearing.cos() }
}

pub fn Point.length(self) -> F64 { @x.hypot(@y) }

pub fn Point.dot(self, other: Point) -> F64 { @x * other.x + @y * other.y }
