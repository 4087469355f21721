// One frame of all that moves on stage.
import browser
import ../rules/spot { spots }
import ./china { paint_plate, paint_poles }
import ./pen { fresh_pen }

pub fn paint_scene(canvas: HTMLCanvasElement, seconds: F64) {
  pen = fresh_pen(canvas) else return
  centers = spots.map(spot => spot.position())
  paint_poles(pen, centers)
  for center in centers { paint_plate(pen, center, seconds) }
}
