// Contours, by marching triangles. Within a triangle, the height is taken to change evenly.
import ../rules/point { Point }

pub data Corner { point: Point, height: F64 }
pub data Triangle { a: Corner, b: Corner, c: Corner }

// A rate of exactly a half is common, and rounding mustn't leave it speckled about that level.
const tolerance = 0.000_000_001

fn Corner.reaches(self, level: F64) -> Bool { @height >= level - tolerance }

fn Triangle.edges(self) -> [(Corner, Corner); 3] { [(@a, @b), (@b, @c), (@c, @a)] }

fn crossing(from: Corner, to: Corner, level: F64) -> Point? {
  if from.reaches(level) == to.reaches(level) { return none }
  share = ((level - from.height) / (to.height - from.height)).clamp(0.0, 1.0)
  from.point + (to.point - from.point) * share
}

// The outline of the part that's at this level or higher. It's empty if there's no such part.
pub fn Triangle.above(self, level: F64) -> List<Point> {
  var outline = List<Point>()
  for (from, to) in @edges() {
    if from.reaches(level) { outline.push(from.point) }
    if crossing(from, to, level) is some(point) { outline.push(point) }
  }

  outline
}

// The two ends of the contour line, if it passes through.
pub fn Triangle.contour(self, level: F64) -> (Point, Point)? {
  [start, end] = @edges().filter_map(((from, to)) => crossing(from, to, level)) else return none
  (start, end)
}

pub fn area(outline: [Point]) -> F64 {
  var doubled = 0.0
  for i, point in outline {
    next = outline[(i + 1) % outline.size]
    doubled += point.x * next.y - next.x * point.y
  }

  doubled.abs() / 2.0
}
