// Whether the player can see a trial. A window may be scrolled, too short or pinched in, and a
// notice may lie over the stage.
import browser
import ../paint/deck { hand_radius }
import ../paint/pen { percent_across }
import ../rules/plate { plate_radius }
import ../rules/point { Point }
import ../rules/trial { Trial }

// Only the trial's own plate is needed, so that a small window can still play the others.
pub fn is_in_sight(canvas: HTMLCanvasElement, trial: Trial) -> Bool {
  shows_circle(canvas, Point {}, hand_radius)
    and shows_circle(canvas, trial.spot.position(), plate_radius)
}

const sides = [Point { x: 1.0 }, Point { x: -1.0 }, Point { y: 1.0 }, Point { y: -1.0 }]

fn shows_circle(canvas: HTMLCanvasElement, center: Point, radius: F64) -> Bool {
  sides.all(side => shows_point(canvas, center + side * radius))
}

fn shows_point(canvas: HTMLCanvasElement, point: Point) -> Bool {
  box = canvas.get_bounding_client_rect()
  x = box.x + box.width * percent_across(point.x) / 100.0
  y = box.y + box.height * percent_across(point.y) / 100.0
  is_on_top = canvas.is_same_node(document.element_from_point(x, y) else return false)

  // A pinch shows just a part of the window.
  pinched = window.visual_viewport else return is_on_top
  is_on_top
    and 0.0 <= x - pinched.offset_left <= pinched.width
    and 0.0 <= y - pinched.offset_top <= pinched.height
}
