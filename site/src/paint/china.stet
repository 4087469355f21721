// A plate that spins on a pole, seen from a little above.
import browser
import math { pi, tau }
import ../rules/plate { plate_radius }
import ../rules/point { Point }
import ./pen { Pen, cream, fill_circle }

pub const glaze = "#3f74d8"
pub const pole_length = 0.085

// How much a plate's circle is squashed by the angle that it's seen from.
const foreshortening = 0.42

const turns_a_second = 1.3

pub fn paint_poles(pen: Pen, tops: [Point]) {
  pen.stroke_style = "#7a5c42"
  pen.line_width = 0.004
  pen.begin_path()
  for top in tops {
    pen.move_to(top.x, top.y)
    pen.line_to(top.x, top.y + pole_length)
  }

  pen.stroke()
}

// The lean of a plate that was knocked `age` seconds ago, and is steadying itself.
pub fn settling_lean(age: F64) -> F64 { 32.0 * (-2.2 * age).exp() * (age * 3.0 * tau).sin() }

// `lean` is in degrees. Each plate's pattern is at its own point in the turn.
pub fn paint_plate(pen: Pen, center: Point, seconds: F64, lean: F64 = 0.0) {
  turn = (seconds * turns_a_second).floor_mod(1.0) * tau + center.x * 37.0 + center.y * 53.0
  pen.save()
  pen.translate(center.x, center.y)
  pen.rotate(lean.to_radians())
  pen.scale(plate_radius, plate_radius * foreshortening)
  fill_circle(pen, Point { y: 0.3 }, 0.94, "#a89c93")
  fill_circle(pen, Point {}, 1.0, cream)
  fill_circle(pen, Point { y: 0.06 }, 0.42, "#e2d3b6")

  pen.stroke_style = glaze
  pen.line_width = 0.24
  for start in [turn, turn + pi] {
    pen.begin_path()
    pen.arc(0, 0, 0.72, start, start + 0.55 * pi)
    pen.stroke()
  }

  pen.restore()
}
