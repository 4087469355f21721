// Reads the canvases by their pixels. The figures here are the tests' own, and not the page's
// constants, so that a slip in one of those shows.
import test_tabs { BrowserTab, css }
import ../rules/cards { Suit, Trick }
import ../rules/plate { Crowding, Plate, plates }
import ../rules/point { Point }
import ../rules/spot { Spot }

// How wide a picture is in the stage's units: the floor, whose radius is 1, and the curb around it.
pub const picture_width = 2.16

// How many pixels into a picture of this size a coordinate falls.
pub fn pixels_into(size: F64, coordinate: F64) -> F64 { size * (0.5 + coordinate / picture_width) }

// A canvas that's in the stage's units.
pub data Picture { tab: BrowserTab, target: Text, size: F64 }

pub fn picture(tab: BrowserTab, selector: Str) -> Picture {
  Picture { tab, target: css(selector), size: tab.bounding_box(css(selector)).width }
}

pub fn Picture.color_at(self, point: Point) -> test_tabs.TestColor {
  @tab.color_at(@target, pixels_into(@size, point.x), pixels_into(@size, point.y))
}

// A level plate covers its right tip, and one that has tipped well over doesn't.
pub fn tipped_plates(scene: Picture, crowding: Crowding) -> List<Plate> {
  plates(crowding).filter(plate => scene.color_at(plate.position() + Point { x: 0.039 }).a < 128)
}

// This looks at just the main plates.
pub fn tipped_spots(scene: Picture) -> List<Spot> {
  tipped_plates(scene, :alone).map(plate => plate.spot)
}

// From the middle of one card to the middle of the next, when there are three.
const card_spacing = 0.102

// How far each card's middle is to the right of center stage.
pub table card_places(trick: Trick) -> List<F64> {
  :one_card    => [0.0]
  :three_cards => [-card_spacing, 0.0, card_spacing]
}

pub fn trick_on(scene: Picture) -> Trick {
  if scene.color_at(Point { x: card_spacing }).a == 255 { :three_cards } else { :one_card }
}

// The size of a unit of a suit's outline, in the stage's units.
table suit_scale(trick: Trick) -> F64 {
  :one_card    => 0.004
  :three_cards => 0.0028
}

// Tells the suits apart by where they have ink. It's none for a card that's face down.
pub fn suit_at(scene: Picture, x: F64, trick: Trick) -> Suit? {
  scale = suit_scale(trick)
  if is_inked(scene, x, 19.0 * scale) { return none }
  if not is_inked(scene, x, -8.0 * scale) { return :heart }
  if is_inked(scene, x + 3.7 * scale, -7.8 * scale) { return :club }
  if is_inked(scene, x + 7.0 * scale, 5.0 * scale) { :spade } else { :diamond }
}

fn is_inked(scene: Picture, x: F64, y: F64) -> Bool { scene.color_at(Point { x, y }).g < 190 }

// A plate's lean is measured on a screen with this many pixels to each of the page's.
pub const pixel_ratio = 3.0

// How high a plate's upper rim is at `x` from its center. The pixels on the rim are partly covered,
// which places it to a fraction of one.
fn rim_height(scene: Picture, center: Point, x: F64) -> F64 {
  pixel = picture_width / (scene.size * pixel_ratio)
  var inside = 0, outside = 48
  while outside - inside > 1 {
    middle = (inside + outside) / 2
    is_inside = scene.color_at(center + Point { x, y: -F64(middle) * pixel }).a == 255
    if is_inside { inside = middle } else { outside = middle }
  }

  var height = F64(inside)
  for up in outside..outside + 2 {
    height += F64(scene.color_at(center + Point { x, y: -F64(up) * pixel }).a) / 255.0
  }

  height * pixel
}

// A plate is an ellipse, 0.42 as tall as it's wide. When that's turned, its rim at one side of the
// center is lower than at the other, by a slope that grows with the angle.
fn slope_at(degrees: F64) -> F64 {
  (sin, cos) = (degrees.to_radians().sin(), degrees.to_radians().cos())
  (1.0 - 0.42 * 0.42) * sin * cos / (cos * cos + 0.42 * 0.42 * sin * sin)
}

// The angle of a plate on the canvas, in degrees, going by its rim at `x` on each side.
pub fn drawn_lean(scene: Picture, spot: Spot, x: F64 = 0.02) -> F64 {
  slope =
    (rim_height(scene, spot.position(), -x) - rim_height(scene, spot.position(), x)) / (2.0 * x)
  angles = List.filled_by(901, tenths => F64(tenths - 450) / 10.0)
  angles.min_by(angle => (slope_at(angle) - slope).abs()) else panic("there are angles")
}

pub type Shade = bare | red | blue | other

// This looks a little to one side of the spot, to miss the dot that's on it.
pub fn shade_of(map: Picture, spot: Spot) -> Shade {
  color = map.color_at(Point.polar(spot.direction.bearing() + 0.2, spot.ring.radius))
  if (color.r, color.g, color.b) == (255, 250, 240) { return :bare }
  if color.r > color.b + 60 { return :red }
  if color.b > color.r + 60 { :blue } else { :other }
}

pub fn is_bare(map: Picture, spot: Spot) -> Bool { shade_of(map, spot) == :bare }
