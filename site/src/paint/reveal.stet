// Shows which plate it was. A caught plate steadies itself, and a missed one falls and breaks.
// `age` is the time in seconds since the verdict.
import browser
import math { pi, tau }
import ../rules/plate { plate_radius }
import ../rules/point { Point }
import ../rules/trial { Attempt }
import ./china { glaze, paint_plate, pole_length, settling_lean }
import ./pen { Pen, cream, dusk, fill_circle, glow, gold, lamplight, stroke_circle }

const teeter_time = 0.35
const fall_time = 0.25
pub const smash_time = teeter_time + fall_time

const rose = "#ff7b86"
const ring_radius = 0.112

pub fn paint_reveal(pen: Pen, attempt: Attempt, age: F64, seconds: F64) {
  center = attempt.trial.spot.position()
  if attempt.sighting is :at(picked) and picked != attempt.trial.spot {
    paint_cross(pen, picked.position())
  }

  match attempt.outcome() {
    :caught => {
      paint_spotlight(pen, center, gold)
      paint_plate(pen, center, seconds, lean: settling_lean(age))
      paint_sparks(pen, center, age)
    }
    :missed => {
      paint_spotlight(pen, center, rose)
      paint_fall(pen, center, age, seconds)
    }
    :wrong_suit => {
      paint_spotlight(pen, center, dusk)
      paint_plate(pen, center, seconds, lean: settling_lean(age))
    }
  }
}

fn paint_spotlight(pen: Pen, center: Point, color: Str) {
  glow(pen, center, 0.2, lamplight, 0.3)
  stroke_circle(pen, center, ring_radius, color, 0.006)
}

fn paint_cross(pen: Pen, center: Point) {
  pen.stroke_style = rose
  pen.line_width = 0.008
  pen.begin_path()
  for slope in [-1.0, 1.0] {
    pen.move_to(center.x - 0.04, center.y - 0.04 * slope)
    pen.line_to(center.x + 0.04, center.y + 0.04 * slope)
  }

  pen.stroke()
}

fn paint_sparks(pen: Pen, center: Point, age: F64) {
  if age >= 1.0 { return }
  spread = 1.0 - (1.0 - age).powi(3)
  for spark in 0..18 {
    reach = 0.05 + spread * (0.09 + 0.035 * F64(spark % 3))
    place = center + Point.polar(F64(spark) * tau / 18.0, reach) + Point { y: 0.04 * age * age }
    fill_circle(pen, place, 0.009 * (1.0 - age), if spark % 2 == 0 { gold } else { cream })
  }
}

fn paint_fall(pen: Pen, top: Point, age: F64, seconds: F64) {
  drop = Point { x: 0.02, y: pole_length - 0.01 }
  if age < teeter_time {
    paint_plate(pen, top, seconds, lean: 40.0 * (2.5 * pi * age / teeter_time).sin())
  } else if age < smash_time {
    fallen = (age - teeter_time) / fall_time
    paint_plate(pen, top + drop * (fallen * fallen), seconds, lean: 40.0 + 50.0 * fallen)
  } else {
    for shard in 0..11 {
      paint_shard(pen, top + drop, shard, min((age - smash_time) / 0.45, 1.0))
    }
  }
}

// Each shard hops once, and comes to rest when `flight` is 1.
fn paint_shard(pen: Pen, impact: Point, shard: Int, flight: F64) {
  bearing = F64(shard) * 2.4
  throw = Point.polar(bearing, 0.02 + 0.007 * F64(shard))
  hop = (0.03 + 0.02 * F64(shard % 4)) * (pi * flight).sin()
  size = plate_radius * (0.45 - 0.02 * F64(shard))

  pen.save()
  pen.translate(impact.x + throw.x * flight, impact.y + 0.4 * throw.y * flight - hop)
  pen.rotate(bearing + 5.0 * flight)
  pen.fill_style = if shard % 3 == 1 { glaze } else { cream }
  pen.begin_path()
  pen.move_to(-size, 0)
  pen.quadratic_curve_to(0, -0.7 * size, size, 0)
  pen.line_to(0.2 * size, 0.6 * size)
  pen.fill()
  pen.restore()
}
