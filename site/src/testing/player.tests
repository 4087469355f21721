// Plays trials. It knows only what a person would, which is what's on the screen.
import test_tabs { BrowserTab, wait }
import ../rules/cards { Suit }
import ../rules/spot { Spot, spots }
import ./eyes { card_places, drawn_lean, picture, suit_at, tipped_spots, trick_on }

// The longest wait is 1500 ms, the flash and its mask take 500 more, and a slow frame adds 100. So
// after this, a trial that had just begun is asking its questions.
pub fn wait_out_trial() { wait(2100ms) }

// The keys for a spade and for "I didn't see it", whatever was shown.
pub fn answer_blindly(tab: BrowserTab) {
  for key in ["1", "0"] { tab.press(key) }
}

// Plays a trial without looking at it.
pub fn guess(tab: BrowserTab) {
  tab.press("n")
  wait_out_trial()
  answer_blindly(tab)
}

pub data Glimpse { cards: List<Suit>, tipped: List<Spot> }

pub fn Glimpse.suit(self) -> Suit {
  @cards.first_where(suit => @cards.count(card => card == suit) == 1) else panic("no odd card")
}

pub fn Glimpse.other_suit(self) -> Suit {
  if @suit() == :club { :heart } else { :club }
}

pub fn Glimpse.spot(self) -> Spot {
  [spot] = @tipped else panic("{@tipped.size} plates wobbled")
  spot
}

pub fn answer_right(tab: BrowserTab, glimpse: Glimpse) {
  tab.click(glimpse.suit().label)
  tab.click(glimpse.spot().label())
}

pub fn answer_wrong_suit(tab: BrowserTab, glimpse: Glimpse) {
  tab.click(glimpse.other_suit().label)
  tab.click(glimpse.spot().label())
}

pub fn answer_unseen(tab: BrowserTab, suit: Str) {
  tab.click(suit)
  tab.click("I didn't see it")
}

// Watches a trial that has just begun, until the flash is at its height.
pub fn watch_flash(tab: BrowserTab) -> Glimpse {
  scene = picture(tab, "#scene")
  wait(800ms)
  trick = trick_on(scene)
  for _ in 0..20 {
    if suit_at(scene, 0.0, trick) is not none { break }
    wait(50ms)
  }

  wait(50ms)
  cards = card_places(trick).filter_map(x => suit_at(scene, x, trick))
  Glimpse { cards, tipped: tipped_spots(scene) }
}

// Presses the button that begins a trial, and watches until the questions come.
pub fn watch(tab: BrowserTab, button: Str) -> Glimpse {
  tab.click(button)
  glimpse = watch_flash(tab)
  wait(500ms)
  glimpse
}

// Watches a trial with one card, and expects its plate to be drawn at this size of wobble.
pub fn watch_at(tab: BrowserTab, tilt: F64, among: [Spot] = spots[8..16]) -> Glimpse {
  scene = picture(tab, "#scene")
  tab.press("n")
  wait(800ms)
  while suit_at(scene, 0.0, :one_card) is none { wait(50ms) }
  wait(50ms)
  leans = among.map(spot => (spot, drawn_lean(scene, spot)))
  (spot, first) = leans.max_by(it => it.1) else panic("there are plates")

  // At any one place, the browser may draw the rim most of a pixel off its curve.
  lean = (first + drawn_lean(scene, spot, x: 0.023) + drawn_lean(scene, spot, x: 0.026)) / 3.0

  // The flash's second frame is a sixth of the way through the wave.
  expect (lean / F64(60).to_radians().sin()).is_near(tilt, 0.3 + 0.04 * tilt)
  suit = suit_at(scene, 0.0, :one_card) else panic("the card is face up")
  wait(500ms)
  Glimpse { cards: [suit], tipped: [spot] }
}

// Catches a trial in rehearsal.
pub fn catch_one(tab: BrowserTab, tilt: F64) {
  answer_right(tab, watch_at(tab, tilt))
  expect tab.is_visible("Caught it!")
}
