// The circus ring. Its floor is equally dark under every plate, so that none is easier to see.
import browser
import math { tau }
import ../rules/point { Point }
import ../rules/spot { Ring }
import ./pen { Pen, cream, crimson, fill_circle, fresh_pen, glow, gold, lamplight, stroke_circle }

const curb_radius = 1.035
const curb_width = 0.05
const curb_blocks = 48

pub fn paint_floor(canvas: HTMLCanvasElement) {
  pen = fresh_pen(canvas) else return
  fill_circle(pen, Point {}, curb_radius, "#141029")
  for ring in Ring.all { stroke_circle(pen, Point {}, ring.radius, "#1c1738", 0.12) }
  glow(pen, Point {}, 0.3, lamplight, 0.3)
  paint_curb(pen)
}

fn paint_curb(pen: Pen) {
  stroke_circle(pen, Point {}, curb_radius, "#3a0d1c", curb_width + 0.024)
  step = tau / F64(curb_blocks)
  for block in 0..curb_blocks {
    pen.stroke_style = if block % 2 == 0 { crimson } else { "#8f1f31" }
    pen.line_width = curb_width
    pen.begin_path()
    pen.arc(0, 0, curb_radius, F64(block) * step, F64(block + 1) * step)
    pen.stroke()
  }

  for side in [-0.5, 0.5] {
    stroke_circle(pen, Point {}, curb_radius + side * curb_width, gold, 0.004)
  }

  for block in 0..curb_blocks {
    bulb = Point.polar((F64(block) + 0.5) * step, curb_radius)
    glow(pen, bulb, 0.028, lamplight, 0.55)
    fill_circle(pen, bulb, 0.0075, cream)
  }
}
