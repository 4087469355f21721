// Both maps and their headline as one picture, to keep or to send to a friend.
import browser
import ../map/findings { coverage, summarize }
import ../rules/cards { Trick }
import ../rules/logbook { Logbook }
import ../rules/plate { Crowding }
import ../rules/survey { Scope, Survey }
import ./map_plate { paint_map }
import ./pen { Pen, cream, dusk, extent, gold }

const width = 1800
const height = 1260
const map_radius = 400.0

const serif = "'Iowan Old Style', 'Palatino Linotype', Palatino, Georgia, serif"

// With no crowding, the maps are about all three kinds together.
pub fn paint_poster(canvas: HTMLCanvasElement, logbook: Logbook, crowding: Crowding?) {
  // No test can read the picture, so these keep the two tricks from being swapped in it.
  spec one_card = Survey.of(logbook.attempts, Scope { trick: :one_card, crowding })
  spec three_cards = Survey.of(logbook.attempts, Scope { trick: :three_cards, crowding })
  claim before summarize(first, second) { first == one_card and second == three_cards }
  claim before paint_map(_, trick, survey, baseline) {
    if trick == :one_card {
      survey == one_card and baseline is none
    } else {
      survey == three_cards and baseline == one_card
    }
  }

  canvas.width = width
  canvas.height = height
  pen = canvas.get_context("2d") else return
  pen.fill_style = "#200d24"
  pen.fill_rect(0, 0, width, height)
  pen.stroke_style = gold
  pen.line_width = 3
  pen.stroke_rect(20, 20, width - 40, height - 40)

  easy = Survey.of(logbook.attempts, Scope { trick: :one_card, crowding })
  hard = Survey.of(logbook.attempts, Scope { trick: :three_cards, crowding })
  summary = summarize(easy, hard)
  write(pen, "Plates at the Edge", 900.0, 80.0, "italic 38px {serif}", gold)
  write(pen, summary.headline, 900.0, 152.0, "bold 64px {serif}", cream)
  (first_line, second_line) = in_two_lines(summary.detail)
  write(pen, first_line, 900.0, 200.0, "22px sans-serif", dusk)
  write(pen, second_line, 900.0, 232.0, "22px sans-serif", dusk)
  paint_captioned(pen, 470.0, :one_card, easy, none)
  paint_captioned(pen, 1330.0, :three_cards, hard, easy)

  key =
    "Blue is caught, red is missed and white is untested. The yellow line is the one-card reach."
  conditions = "Wobble: {logbook.tilt()}°. Crowding: {crowding?.name else "all kinds"}."
  write(pen, "{key} {conditions}", 900.0, 1206.0, "22px sans-serif", dusk)
}

// On one line, a comparison would be squeezed until it couldn't be read. This breaks at the first
// space past the middle.
fn in_two_lines(text: Str) -> (Str, Str) {
  middle = text.size / 2
  space = middle + (text.bytes[middle..].find(' ') else return (text, ""))
  (text[..space], text[space + 1..])
}

expect in_two_lines("one two three four") == ("one two three", "four")

fn paint_captioned(pen: Pen, x: F64, trick: Trick, survey: Survey, baseline: read Survey?) {
  pen.save()
  pen.translate(x, 660)
  pen.scale(map_radius / extent, map_radius / extent)
  paint_map(pen, trick, survey, baseline)
  pen.restore()
  write(pen, trick.label, x, 1110.0, "bold 40px {serif}", cream)
  write(pen, coverage(survey), x, 1146.0, "24px sans-serif", dusk)
}

fn write(pen: Pen, text: Str, x: F64, y: F64, font: Str, color: Str) {
  pen.font = font
  pen.fill_style = color
  pen.text_align = :center
  pen.fill_text(text, x, y, width - 120)
}
