// Both maps and their headline as one picture, to keep or to send to a friend.
import browser
import unicode/wrapping
import ../map/counts { coverage }
import ../map/matchup { Chart, Matchup, Side }
import ../rules/direction { figure_space, with_runs_unbroken }
import ../rules/plate { Crowding }
import ../rules/survey { Scope, Survey }
import ./map_plate { paint_map }
import ./pen { Pen, cream, dusk, extent, gold }

const width = 1800
const line_room = 1680.0
const map_radius = 400.0

// The height with a headline of one line, over two of text. Long names need more.
const usual_height = 1260

const serif = "'Iowan Old Style', 'Palatino Linotype', Palatino, Georgia, serif"

table Style | weight: Str | size: F64 | family: Str  | color: Str {
  title     | "italic"    | 38.0      | serif        | gold
  headline  | "bold"      | 64.0      | serif        | cream
  caption   | "bold"      | 40.0      | serif        | cream
  count     | "normal"    | 24.0      | "sans-serif" | dusk
  body      | "normal"    | 22.0      | "sans-serif" | dusk
}

// With no crowding, the maps are about all three kinds together.
pub fn paint_poster(canvas: HTMLCanvasElement, matchup: Matchup, crowding: Crowding?) {
  // No test can read the picture, so these keep the two maps from being swapped in it.
  spec first = matchup.sides().0
  spec second = matchup.sides().1
  spec first_survey = Survey.of(first.attempts, Scope { trick: first.trick, crowding })
  spec second_survey = Survey.of(second.attempts, Scope { trick: second.trick, crowding })
  claim never uses paint_map except [paint_captioned]
  claim before Matchup.summary(about, chosen) { about == matchup and chosen == crowding }
  claim before paint_captioned(_, _, chart) {
    (shows(chart, first, first_survey) and chart.baseline is none)
      or (shows(chart, second, second_survey)
        and (chart.baseline == first_survey) == matchup.traces_first())
  }

  pen = canvas.get_context("2d") else return
  summary = matchup.summary(crowding)
  headline = in_lines(pen, summary.headline, :headline, 1)
  detail = in_lines(pen, summary.detail, :body, 2)
  headline_extra = 76 * (headline.size - 1)
  extra = headline_extra + 32 * max(detail.size - 2, 0)

  canvas.width = width
  canvas.height = usual_height + extra
  pen.fill_style = "#200d24"
  pen.fill_rect(0, 0, width, usual_height + extra)
  pen.stroke_style = gold
  pen.line_width = 3
  pen.stroke_rect(20, 20, width - 40, usual_height + extra - 40)

  (:tricks(open) | :players(open, _, _)) = matchup
  write(pen, "Plates at the Edge · {open.name}", 900.0, 80, :title)
  for i, line in headline { write(pen, line, 900.0, 152 + 76 * i, :headline) }
  for i, line in detail {
    write(pen, line, 900.0, 200 + headline_extra + 32 * i, :body)
  }

  pen.translate(0, extra)
  (left, right) = matchup.charts(crowding)
  paint_captioned(pen, 470.0, left)
  paint_captioned(pen, 1330.0, right)
  key = "Blue is caught, red is missed and white is untested. {conditions(matchup)}"
  write(pen, "{key} Crowding: {crowding?.name else "all kinds"}.", 900.0, 1206, :body)
}

spec fn shows(chart: Chart, side: Side, survey: Survey) -> Bool {
  chart.label == side.label and chart.trick == side.trick and chart.survey == survey
}

fn conditions(matchup: Matchup) -> Text {
  match matchup {
    :tricks(open) => "The yellow line is the one-card reach. Wobble: {open.logbook.tilt()}°."
    :players(open, rival, trick) => {
      line = if matchup.traces_first() { "The yellow line is the left map's reach. " } else { "" }
      tilts = [open, rival].map(it => {
        if it.logbook.is_rehearsing() { "in rehearsal" } else { "{it.logbook.tilt()}°" }
      })

      "{line}Trick: {trick.label.lower_ascii()}. Wobbles: {tilts.join(" and ")}."
    }
  }
}

// Breaks a text into lines of about the same length. It takes more than `wanted` only if it has to.
fn in_lines(pen: Pen, sentence: Str, style: Style, wanted: Int) -> List<Text> {
  text = with_runs_unbroken(sentence)
  set_font(pen, style, style.size)
  var lines = wrapping.at_spaces(text, line_room, word => pen.measure_text(word).width)
  most = max(lines.size, wanted)
  for trimmed in 1..60 {
    narrower = wrapping.at_spaces(
      text,
      line_room - 20.0 * F64(trimmed),
      word => pen.measure_text(word).width,
    )
    if narrower.size > most { break }
    lines = narrower
  }

  lines.map(line => line.replace("{figure_space}", " "))
}

fn paint_captioned(pen: Pen, x: F64, chart: Chart) {
  claim before paint_map(_, trick, painted, traced) {
    trick == chart.trick and painted == chart.survey and traced == chart.baseline
  }

  pen.save()
  pen.translate(x, 660)
  pen.scale(map_radius / extent, map_radius / extent)
  paint_map(pen, chart.trick, chart.survey, chart.baseline)
  pen.restore()
  write(pen, chart.label, x, 1110, :caption, room: 2.0 * map_radius)
  write(pen, coverage(chart.survey), x, 1146, :count)
}

// A name can't be broken at a space, so one that's too wide is written smaller, and not squeezed.
fn write(pen: Pen, text: Str, x: F64, y: Int, style: Style, room: F64 = line_room) {
  var size = style.size
  set_font(pen, style, size)
  while pen.measure_text(text).width > room and size > 1.0 {
    size -= 1.0
    set_font(pen, style, size)
  }

  pen.fill_style = style.color
  pen.text_align = :center
  pen.fill_text(text, x, F64(y), room)
}

fn set_font(pen: Pen, style: Style, size: F64) {
  pen.font = "{style.weight} {size}px {style.family}"
}
