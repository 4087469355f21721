// The cards at center stage.
import browser
import ../rules/cards { Hand, Suit, Trick }
import ../rules/point { Point }
import ./pen { Pen, cream, crimson, fill_circle, gold, ink }

// Each outline fills a square from -12 to 12. The answer buttons use them too.
pub table outline(suit: Suit) -> Literal {
  :spade   => "M0-11C3-6 10-3 10 3a5 5 0 0 1-8.8 3Q1.5 9 4 11H-4Q-1.5 9-1.2 6A5 5 0 0 1-10 3C-10-3-3-6 0-11z"
  :heart   => "M0 11C-4 6-11 2-11-4.5A5.6 5.6 0 0 1 0-5.5 5.6 5.6 0 0 1 11-4.5C11 2 4 6 0 11z"
  :club    => "M-3.4-2.5a5 5 0 1 1 6.8 0A5 5 0 1 1 1.2 5Q1.5 9 4 11H-4Q-1.5 9-1.2 5A5 5 0 1 1-3.4-2.5z"
  :diamond => "M0-12Q4-5 9.5 0Q4 5 0 12Q-4 5-9.5 0Q-4-5 0-12z"
}

// A card is drawn in the same units as its suit.
const card_width = 34.0
const card_height = 48.0

// Either trick's suits lie within this distance of center stage.
pub const hand_radius = 0.14

pub fn paint_backs(pen: Pen, trick: Trick) {
  for center in card_centers(trick) { paint_card(pen, trick, center, none) }
}

pub fn paint_faces(pen: Pen, trick: Trick, hand: Hand) {
  centers = card_centers(trick)
  for i, suit in hand.cards(trick) { paint_card(pen, trick, centers[i], suit) }
}

table card_centers(trick: Trick) -> List<Point> {
  :one_card    => [Point {}]
  :three_cards => [Point { x: -0.102 }, Point {}, Point { x: 0.102 }]
}

table card_scale(trick: Trick) -> F64 {
  :one_card    => 0.004
  :three_cards => 0.0028
}

fn paint_card(pen: Pen, trick: Trick, center: Point, face: Suit?) {
  pen.save()
  pen.translate(center.x, center.y)
  pen.scale(card_scale(trick), card_scale(trick))
  fill_card(pen, 0.0, cream)
  if face is some(suit) {
    // Three cards share one ink, or the odd one out would often stand out by its color.
    pen.fill_style = if trick == :one_card and suit is :heart | :diamond { crimson } else { ink }
    pen.fill(Path2D(outline(suit)))
  } else {
    paint_back(pen, is_central: center == Point {})
  }

  pen.restore()
}

// The busy pattern wipes out the suit's afterimage, and the dot gives the eyes a place to rest.
fn paint_back(pen: Pen, is_central: Bool = false) {
  fill_card(pen, 2.0, "#8f1f31")
  for row in -3..=3 {
    for column in -2..=2 {
      color = if (row + column) % 2 == 0 { "#e9a9a0" } else { ink }
      fill_circle(pen, Point { x: F64(column), y: F64(row) } * 5.6, 1.6, color)
    }
  }

  if is_central {
    fill_circle(pen, Point {}, 6.0, ink)
    fill_circle(pen, Point {}, 3.4, gold)
  }
}

fn fill_card(pen: Pen, inset: F64, color: Str) {
  width = card_width - 2.0 * inset
  height = card_height - 2.0 * inset
  pen.fill_style = color
  pen.begin_path()
  pen.round_rect(-width / 2.0, -height / 2.0, width, height, 4.0 - inset)
  pen.fill()
}
