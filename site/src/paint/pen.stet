// What all the pictures share. They're drawn in the stage's own units, with (0, 0) in the middle.
import browser
import math { tau }
import ../rules/point { Point }

pub type Pen = CanvasRenderingContext2D

// How far it is from the middle of a picture to its sides. That leaves room for the ring's curb.
pub const extent = 1.08

pub const gold = "#f4c35a"
pub const cream = "#fbf1dc"
pub const crimson = "#c8323f"
pub const ink = "#17122b"
pub const dusk = "#bfb2c9"
pub const lamplight = "255 214 140"

// Where a coordinate falls across a picture, for an element that lies over it.
pub fn percent_across(coordinate: F64) -> F64 { (50.0 + 50.0 * coordinate / extent).round_to(2) }

// Gives a square canvas one pixel for each of the screen's.
fn fit(canvas: HTMLCanvasElement) {
  size = (F64(canvas.client_width) * window.device_pixel_ratio).round().to_int_clamped(1, 4096)
  if canvas.width != size or canvas.height != size {
    canvas.width = size
    canvas.height = size
  }
}

// Wipes a square canvas, and returns a pen that draws on it in the stage's units.
pub fn fresh_pen(canvas: HTMLCanvasElement) -> Pen? {
  fit(canvas)
  pen = try canvas.get_context("2d")
  half = F64(canvas.width) / 2.0
  pen.set_transform(half / extent, 0, 0, half / extent, half, half)
  pen.clear_rect(-extent, -extent, 2.0 * extent, 2.0 * extent)
  pen
}

pub fn fill_circle(pen: Pen, center: Point, radius: F64, color: Str) {
  pen.fill_style = color
  pen.begin_path()
  pen.arc(center.x, center.y, radius, 0, tau)
  pen.fill()
}

pub fn stroke_circle(pen: Pen, center: Point, radius: F64, color: Str, width: F64) {
  pen.stroke_style = color
  pen.line_width = width
  pen.begin_path()
  pen.arc(center.x, center.y, radius, 0, tau)
  pen.stroke()
}

// A pool of light, which fades to nothing at its edge. `rgb` is three numbers, as in `lamplight`.
pub fn glow(pen: Pen, center: Point, radius: F64, rgb: Str, strength: F64) {
  light = pen.create_radial_gradient(center.x, center.y, 0, center.x, center.y, radius)
  light.add_color_stop(0, "rgb({rgb} / {strength})")
  light.add_color_stop(0.55, "rgb({rgb} / {strength * 0.55})")
  light.add_color_stop(1, "rgb({rgb} / 0)")
  pen.fill_style = light
  pen.fill_rect(center.x - radius, center.y - radius, 2.0 * radius, 2.0 * radius)
}
