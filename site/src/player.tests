// A player for the page tests. It knows only what a person would: it reads the canvas.
import json
import test_tabs { BrowserTab, css, open_blank_tab, open_tab, wait }
import ./rules/cards { Suit }
import ./rules/logbook { Logbook }
import ./rules/point { Point }
import ./rules/spot { Spot, spots }

pub fn open_show(logbook: Logbook) -> BrowserTab {
  tab = open_blank_tab()
  tab.store(:local, "logbook", json.encode(logbook))
  tab.visit("/")
  tab.set_frame_rate(20)
  tab
}

// Opens a browser that has these logbooks, with the one at `open` as the last that was opened.
pub fn open_shelf(books: [(Str, Logbook)], open: Int = 0) -> BrowserTab {
  tab = open_blank_tab()
  for i, (name, logbook) in books {
    id = if i == 0 { "logbook" } else { "logbook/{i.zero_pad(9)}-test" }
    tab.store(:local, id, json.encode(logbook))
    tab.store(:local, "{id}.name", name)
    if i == open { tab.store(:local, "last-opened", id) }
  }

  tab.visit("/")
  tab.set_frame_rate(20)
  tab
}

pub fn key_of(tab: BrowserTab, name: Str) -> Text {
  name_key = tab.stored_keys(:local).first_where(key => tab.stored(:local, key) == name)
  (name_key else panic("no logbook is called {name}")).replace(".name", "")
}

pub fn saved_logbook(tab: BrowserTab, name: Str? = none) -> Logbook {
  key = if name is some(wanted) { key_of(tab, wanted) } else { "logbook" }
  json.try_decode<Logbook>(tab.stored(:local, key) else "") else panic("no logbook is saved")
}

pub fn all_saved(tab: BrowserTab) -> List<(Text, Text?)> {
  tab.stored_keys(:local).map(key => (key, tab.stored(:local, key)))
}

// Plays a trial without looking at it.
pub fn guess(tab: BrowserTab) {
  tab.press("n")
  wait(2100ms)
  for key in ["1", "0"] { tab.press(key) }
}

// A canvas that's in the stage's units.
pub data Picture { tab: BrowserTab, target: Text, size: F64 }

pub fn picture(tab: BrowserTab, selector: Str) -> Picture {
  Picture { tab, target: css(selector), size: tab.bounding_box(css(selector)).width }
}

pub fn Picture.color_at(self, point: Point) -> test_tabs.TestColor {
  @tab.color_at(@target, @size * (0.5 + point.x / 2.16), @size * (0.5 + point.y / 2.16))
}

// A level plate covers its right tip, and one that has tipped well over doesn't.
pub fn tipped_spots(scene: Picture) -> List<Spot> {
  spots.filter(spot => scene.color_at(spot.position() + Point { x: 0.039 }).a < 128)
}

// Tells the suits apart by where they have ink. It's none for a card that's face down.
pub fn suit_at(scene: Picture, x: F64, scale: F64) -> Suit? {
  if is_inked(scene, x, 19.0 * scale) { return none }
  if not is_inked(scene, x, -8.0 * scale) { return :heart }
  if is_inked(scene, x + 3.7 * scale, -7.8 * scale) { return :club }
  if is_inked(scene, x + 7.0 * scale, 5.0 * scale) { :spade } else { :diamond }
}

fn is_inked(scene: Picture, x: F64, y: F64) -> Bool { scene.color_at(Point { x, y }).g < 190 }

pub data Glimpse { cards: List<Suit>, tipped: List<Spot> }

pub fn Glimpse.suit(self) -> Suit {
  @cards.first_where(suit => @cards.count(card => card == suit) == 1) else panic("no odd card")
}

pub fn Glimpse.other_suit(self) -> Suit {
  if @suit() == :club { :heart } else { :club }
}

pub fn Glimpse.spot(self) -> Spot {
  [spot] = @tipped else panic("{@tipped.size} plates wobbled")
  spot
}

// Watches a trial that has just begun, until the flash is at its height.
pub fn watch_flash(tab: BrowserTab) -> Glimpse {
  scene = picture(tab, "#scene")
  wait(800ms)
  has_three = scene.color_at(Point { x: 0.102 }).a == 255
  scale = if has_three { 0.0028 } else { 0.004 }
  for _ in 0..20 {
    if suit_at(scene, 0.0, scale) is not none { break }
    wait(50ms)
  }

  wait(50ms)

  places: List<F64> = if has_three { [-0.102, 0.0, 0.102] } else { [0.0] }
  Glimpse { cards: places.filter_map(x => suit_at(scene, x, scale)), tipped: tipped_spots(scene) }
}

// Presses the button that begins a trial, and watches until the questions come.
pub fn watch(tab: BrowserTab, button: Str) -> Glimpse {
  tab.click(button)
  glimpse = watch_flash(tab)
  wait(500ms)
  glimpse
}

// A plate's lean is measured on a screen with this many pixels to each of the page's.
pub const pixel_ratio = 3.0

// How high a plate's upper rim is at `x` from its center. The pixels on the rim are partly covered,
// which places it to a fraction of one.
fn rim_height(scene: Picture, center: Point, x: F64) -> F64 {
  pixel = 2.16 / (scene.size * pixel_ratio)
  var inside = 0, outside = 48
  while outside - inside > 1 {
    middle = (inside + outside) / 2
    is_inside = scene.color_at(center + Point { x, y: -F64(middle) * pixel }).a == 255
    if is_inside { inside = middle } else { outside = middle }
  }

  var height = F64(inside)
  for up in outside..outside + 2 {
    height += F64(scene.color_at(center + Point { x, y: -F64(up) * pixel }).a) / 255.0
  }

  height * pixel
}

// A plate is an ellipse, 0.42 as tall as it's wide. When that's turned, its rim at one side of the
// center is lower than at the other, by a slope that grows with the angle.
fn slope_at(degrees: F64) -> F64 {
  (sin, cos) = (degrees.to_radians().sin(), degrees.to_radians().cos())
  (1.0 - 0.42 * 0.42) * sin * cos / (cos * cos + 0.42 * 0.42 * sin * sin)
}

// The angle of a plate on the canvas, in degrees, going by its rim at `x` on each side.
pub fn drawn_lean(scene: Picture, spot: Spot, x: F64 = 0.02) -> F64 {
  slope =
    (rim_height(scene, spot.position(), -x) - rim_height(scene, spot.position(), x)) / (2.0 * x)
  angles = List.filled_by(901, tenths => F64(tenths - 450) / 10.0)
  angles.min_by(angle => (slope_at(angle) - slope).abs()) else panic("there are angles")
}

pub type Shade = bare | red | blue | other

// This looks a little to one side of the spot, to miss the dot that's on it.
pub fn shade_of(map: Picture, spot: Spot) -> Shade {
  color = map.color_at(Point.polar(spot.direction.bearing() + 0.2, spot.ring.radius))
  if (color.r, color.g, color.b) == (255, 250, 240) { return :bare }
  if color.r > color.b + 60 { return :red }
  if color.b > color.r + 60 { :blue } else { :other }
}

pub fn is_bare(map: Picture, spot: Spot) -> Bool { shade_of(map, spot) == :bare }

pub fn open_name(tab: BrowserTab) -> Text { tab.texts(css(".current"))[0] }

pub fn list_logbooks(tab: BrowserTab) { tab.click(css(".current")) }

pub fn open_logbook(tab: BrowserTab, name: Str) {
  list_logbooks(tab)
  tab.click("Open {name}")
}

pub fn give_name(tab: BrowserTab, name: Str) {
  tab.type("Name", name)
  tab.press("enter")
}

pub fn begin_adding(tab: BrowserTab) {
  list_logbooks(tab)
  tab.click("Add a logbook")
}

pub fn listed(tab: BrowserTab) -> List<Text> { tab.texts(css(".entry")) }

// Watches a trial with one card, and expects its plate to be drawn at this size of wobble.
pub fn watch_at(tab: BrowserTab, tilt: F64, among: [Spot] = spots[8..16]) -> Glimpse {
  scene = picture(tab, "#scene")
  tab.press("n")
  wait(800ms)
  while suit_at(scene, 0.0, 0.004) is none { wait(50ms) }
  wait(50ms)
  leans = among.map(spot => (spot, drawn_lean(scene, spot)))
  (spot, first) = leans.max_by(it => it.1) else panic("there are plates")

  // At any one place, the browser may draw the rim most of a pixel off its curve.
  lean = (first + drawn_lean(scene, spot, x: 0.023) + drawn_lean(scene, spot, x: 0.026)) / 3.0

  // The flash's second frame is a sixth of the way through the wave.
  expect (lean / F64(60).to_radians().sin()).is_near(tilt, 0.3 + 0.04 * tilt)
  suit = suit_at(scene, 0.0, 0.004) else panic("the card is face up")
  wait(500ms)
  Glimpse { cards: [suit], tipped: [spot] }
}

// Catches a trial in rehearsal.
pub fn catch_one(tab: BrowserTab, tilt: F64) {
  glimpse = watch_at(tab, tilt)
  tab.click(glimpse.suit().label)
  tab.click(glimpse.spot().label())
  expect tab.is_visible("Caught it!")
}

pub fn open_other_tab() -> BrowserTab {
  other = open_tab("/")
  other.set_frame_rate(10)
  other
}

pub fn open_file_of(tab: BrowserTab, contents: [u8]) {
  tab.add_file("sent.json", "application/json", contents)
  tab.type(css("input[type=file]"), "sent.json")
  wait(100ms)
}

pub fn saved_file(tab: BrowserTab) -> Text {
  list_logbooks(tab)
  tab.click("Save as a file")
  while tab.downloads().is_empty() { wait(100ms) }
  tab.downloads()[0].text()
}
