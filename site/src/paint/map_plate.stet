// A map, painted on a dinner plate. Where nothing has been tested, the china stays bare.
import browser
import math { tau }
import ../map/terrain { Region, reach_level, terrain }
import ../rules/cards { Hand, Trick }
import ../rules/point { Point }
import ../rules/spot { Direction, Ring, direction_gap, ring_gap }
import ../rules/survey { Survey }
import ./deck { paint_faces }
import ./pen { Pen, fill_circle, ink, stroke_circle }

pub const porcelain = "#fffaf0"
const cobalt = "#1f3f9e"
const baseline_color = "#ffd21f"

// Each band is painted over the ones before it, wherever the catch rate is at least its level.
pub table Band  | level: F64 | color: Literal {
  hardly_ever   | 0.0        | "#b02a3c"
  seldom        | 0.1        | "#de604f"
  sometimes     | 0.3        | "#f6a97f"
  often         | 0.5        | "#8fc0ea"
  usually       | 0.7        | "#4f8ad9"
  nearly_always | 0.9        | "#2753b8"
}

// A `baseline` is another survey, whose reach is traced on this one for comparison.
pub fn paint_map(pen: Pen, trick: Trick, survey: Survey, baseline: read Survey?) {
  // Only this survey's tested regions are given a color or a line, and that includes the
  // baseline's.
  claim before fill_band(_, painted, _) { painted.all(region => survey.has_tested(region.spot)) }
  claim before trace(_, traced, _, _, _) { traced.all(region => survey.has_tested(region.spot)) }

  pen.line_cap = :round
  paint_china(pen)
  pen.save()
  clip_to_tested(pen, survey)
  regions = terrain(survey)
  for band in Band.all { fill_band(pen, regions, band) }
  for band in Band.all[1..] { trace(pen, regions, band.level, "#ffffff8c", 0.004) }
  trace(pen, regions, reach_level, ink, 0.016)
  if baseline is some(other) {
    shared = terrain(other).filter(region => survey.has_tested(region.spot))
    trace(pen, shared, reach_level, ink, 0.022)
    trace(pen, shared, reach_level, baseline_color, 0.014)
  }

  pen.restore()
  paint_soundings(pen, survey)
  paint_emblem(pen, trick)
}

fn paint_china(pen: Pen) {
  scallops = 32
  for (color, margin) in [("#d9a63e", 0.01), (porcelain, 0.0)] {
    for i in 0..scallops {
      fill_circle(pen, Point.polar(F64(i) * tau / F64(scallops), 0.91), 0.155 + margin, color)
    }
  }

  fill_circle(pen, Point {}, 0.95, porcelain)
  stroke_circle(pen, Point {}, 0.965, cobalt, 0.008)
  for i in 0..2 * scallops {
    (radius, size) = if i % 2 == 0 { (1.018, 0.014) } else { (1.002, 0.007) }
    fill_circle(pen, Point.polar(F64(i) * tau / F64(2 * scallops), radius), size, cobalt)
  }

  paint_borders(pen)
}

// Faint lines show the regions that are still to be filled in.
fn paint_borders(pen: Pen) {
  (hub, rim) = (Ring.inner.radius - ring_gap / 2.0, Ring.outer.radius + ring_gap / 2.0)
  for i in 0..=Ring.all.size {
    stroke_circle(pen, Point {}, hub + F64(i) * ring_gap, "#e2d7c2", 0.005)
  }

  pen.begin_path()
  for direction in Direction.all {
    bearing = direction.bearing() + direction_gap / 2.0
    add_line(pen, Point.polar(bearing, hub), Point.polar(bearing, rim))
  }

  pen.stroke()
}

// A line has width, so without this its end would spill into a region that's untested.
fn clip_to_tested(pen: Pen, survey: Survey) {
  pen.begin_path()
  for spot, _ in survey.tallies {
    (near, far) = (spot.ring.radius - ring_gap / 2.0, spot.ring.radius + ring_gap / 2.0)

    // The canvas measures its angles from the right, and not from the top.
    start = spot.direction.bearing() - direction_gap / 2.0 - tau / 4.0
    end = start + direction_gap
    pen.move_to(far * start.cos(), far * start.sin())
    pen.arc(0, 0, far, start, end)
    pen.arc(0, 0, near, end, start, counterclockwise: true)
  }

  pen.clip()
}

// The triangles go into one path, since filling them one by one would leave seams between them.
fn fill_band(pen: Pen, regions: [Region], band: Band) {
  pen.fill_style = band.color
  pen.begin_path()
  for region in regions {
    for triangle in region.triangles {
      for i, point in triangle.above(band.level) {
        if i == 0 { pen.move_to(point.x, point.y) } else { pen.line_to(point.x, point.y) }
      }
    }
  }

  pen.fill()
}

fn trace(pen: Pen, regions: [Region], level: F64, color: Str, width: F64) {
  pen.stroke_style = color
  pen.line_width = width
  pen.begin_path()
  for region in regions {
    for triangle in region.triangles {
      if triangle.contour(level) is some((start, end)) { add_line(pen, start, end) }
    }
  }

  pen.stroke()
}

fn add_line(pen: Pen, start: Point, end: Point) {
  pen.move_to(start.x, start.y)
  pen.line_to(end.x, end.y)
}

// A dot's area shows how many trials its region rests on, up to nine.
fn paint_soundings(pen: Pen, survey: Survey) {
  for spot, tally in survey.tallies {
    fill_circle(pen, spot.position(), 0.011 * F64(min(tally.total(), 9)).sqrt(), "#ffffffd9")
  }
}

fn paint_emblem(pen: Pen, trick: Trick) {
  fill_circle(pen, Point {}, 0.225, ink)
  pen.save()
  pen.scale(1.25, 1.25)
  paint_faces(pen, trick, Hand { suit: :heart, decoy: :spade, place: :second })
  pen.restore()
}
