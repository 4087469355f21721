import json
import test_tabs { BrowserTab, TestColor, css, role, wait }
import ../rules/point { Point }
import ../rules/samples {
  ann, at_odds, ben, far_left, near_top, play, rehearsed, seasoned, six_acts,
}
import ../rules/spot { Ring, Spot, spots }
import ../rules/logbook { Logbook }
import ../testing/controls { open_logbook }
import ../testing/eyes { Shade, picture, pixel_ratio, pixels_into, shade_of }
import ../testing/player { answer_unseen, watch }
import ../testing/saves { key_of, open_shelf, open_show, saved_logbook }

with test_tabs

fn shades_outward(tab: BrowserTab, trick: Trick) -> List<Shade> {
  map = picture(tab, ".map[data-trick={trick.name}]")
  Ring.all.map(ring => shade_of(map, Spot { ring, direction: :bottom_left }))
}

test "the maps and the headline follow the choice of crowding" {
  tab = open_show(seasoned())
  tab.click("Your map")
  tab.click("Alone")
  expect tab.texts(css("h2")) == ["The hard trick shrinks your reach"]
  expect shades_outward(tab, :one_card) == [:blue, :blue, :red]
  expect shades_outward(tab, :three_cards) == [:blue, :red, :red]

  tab.click("Packed")
  expect tab.texts(css("h2")) == ["The hard trick shrinks your reach"]
  expect shades_outward(tab, :one_card) == [:blue, :red, :red]
  expect shades_outward(tab, :three_cards) == [:red, :red, :red]

  tab.click("Flanked")
  expect tab.texts(css("h2")) == ["Nothing is painted yet"]
  expect shades_outward(tab, :one_card) == [:bare, :bare, :bare]
}

test "the headline and the regions won go by the trials in the chosen crowding" {
  tab = open_show(at_odds())
  tab.click("Your map")
  for (choice, headline, easy, hard) in [
    ("Alone", "The hard trick shrinks your reach", 4, 0),
    ("Packed", "You reach further with the hard trick", 0, 4),
    ("All", "No clear difference in reach so far", 0, 0),
  ] {
    tab.click(choice)
    expect tab.texts(css("h2")) == [headline]
    expect tab.has_text(
      css(".atlas header p"),
      "You did better in {easy} regions with one card, and in {hard} with three.",
    )
  }
}

test "the crowding's buttons stay put as the text above them changes" {
  tab = open_show(at_odds())
  tab.click("Your map")
  place = tab.bounding_box("All")
  for choice in Crowding.all {
    tab.click(choice.label)
    expect tab.bounding_box("All") == place
  }
}

test "the hard trick's map has its own reach in ink, and the easy trick's in yellow" {
  tab = open_show(seasoned())
  tab.click("Your map")
  tab.click("Alone")
  map = picture(tab, ".map[data-trick=three_cards]")
  own = map.color_at(Point { x: 0.486 })
  traced = map.color_at(Point { x: 0.714 })
  expect own.r < 60 and own.b < 80
  expect traced.r > 230 and traced.g > 190 and traced.b < 80
}

test "the easy trick's reach isn't traced over a region that the hard trick hasn't tested" {
  var logbook = rehearsed()
  for spot in spots[..16] {
    play(edit logbook, spot, if spot.ring == :inner { :caught } else { :missed })
  }

  tab = open_show(logbook)
  tab.click("Your map")
  on_the_line = Point { x: 0.485 }
  expect picture(tab, ".map[data-trick=one_card]").color_at(on_the_line).b < 80
  expect picture(tab, ".map[data-trick=three_cards]").color_at(on_the_line).b > 180
}

test "an untested region is bare out to its corners, with paint and lines all around it" {
  set_time_limit(120s)
  (blank, tested) = (spots.filter(is_on_odd_square), spots.filter(it => not is_on_odd_square(it)))
  var logbook = rehearsed()
  for i, spot in spots[..16] {
    play(edit logbook, spot, if i % 3 == 0 { :caught } else { :missed })
  }

  for i, spot in tested {
    play(edit logbook, spot, if i % 2 == 0 { :caught } else { :missed })
  }

  for spot in blank[..4] { play(edit logbook, spot, :wrong_suit) }
  tab = open_show(logbook)
  tab.click("Your map")
  map = picture(tab, ".map[data-trick=three_cards]")
  expect tested.all(spot => shade_of(map, spot) != :bare)
  for spot in blank {
    for around in [-0.3, 0.0, 0.3] {
      for outward in [-0.09, 0.0, 0.09] {
        point = Point.polar(spot.direction.bearing() + around, spot.ring.radius + outward)
        expect map.color_at(point) == TestColor { r: 255, g: 250, b: 240, a: 255 }
      }
    }
  }
}

test "a line stops at the border of an untested region" {
  var logbook = rehearsed()
  for _ in 0..16 {
    play(edit logbook, near_top, :caught)
    play(edit logbook, Spot { ring: :middle, direction: :top }, :missed)
  }

  tab = open_show(logbook)
  tab.resize(1280, 800, pixel_ratio: 3.0)
  tab.click("Your map")
  for trick in Trick.all {
    // The line runs between the two rings, and the regions end at a bearing of 0.393.
    map = picture(tab, ".map[data-trick={trick.name}]")
    expect map.color_at(Point.polar(0.383, 0.485)).b < 80
    expect map.color_at(Point.polar(0.403, 0.485)).b > 180
  }
}

fn is_on_odd_square(spot: Spot) -> Bool { (Int(spot.ring) + Int(spot.direction)) % 2 == 1 }

test "a region's color is the legend's for its catch rate" {
  (caught, color) =
    each((0, "b02a3c"), (1, "de604f"), (2, "f6a97f"), (3, "8fc0ea"), (4, "4f8ad9"), (5, "2753b8"))

  var logbook = rehearsed()
  for i in 0..5 {
    play(edit logbook, far_left, if i < caught { :caught } else { :missed })
  }

  tab = open_show(logbook)
  tab.click("Your map")
  found = picture(tab, ".map[data-trick=one_card]").color_at(Point { x: -0.83, y: 0.1 })
  expect "{found.r.hex(2)}{found.g.hex(2)}{found.b.hex(2)}" == color
}

test "pointing at a region gives its count" {
  var logbook = rehearsed()
  play(edit logbook, far_left, :caught)
  play(edit logbook, far_left, :missed)
  play(edit logbook, far_left, :wrong_suit)
  tab = open_show(logbook)
  tab.click("Your map")
  size = picture(tab, ".map[data-trick=one_card]").size
  tab.point_at(css("figure[data-trick=one_card] .dish"), pixels_into(size, -0.83), size / 2.0)
  wait(500ms)
  expect tab.texts(role(:tooltip)) == ["Outer ring, left: 1 of 2"]
}

test "an act ends at the map, and the show goes on to the next one" {
  var logbook = rehearsed()
  for _ in 0..15 { play(edit logbook, near_top, :caught) }
  tab = open_show(logbook)
  answer_unseen(tab, watch(tab, "Begin").suit().label)
  wait(1s)
  tab.click("See map")
  expect tab.texts(css("h2")) == ["Your map is taking shape"]

  wait(1s)
  tab.click("On with the show")
  expect tab.texts(css("hgroup > *")) == ["Act 2", "Three cards"] and tab.is_visible("Begin")
}

test "leaving for the map in the middle of a trial throws it away" {
  tab = open_show(rehearsed())
  tab.click("Begin")
  wait(500ms)
  tab.click("Your map")
  tab.click("The show")
  wait(2s)
  expect tab.is_visible("Begin") and saved_logbook(tab).attempts.is_empty()
}

fn open_match(one: Logbook, other: Logbook) -> BrowserTab {
  tab = open_shelf([("Ann", one), ("Player 1", seasoned()), ("Ben", other)])
  tab.click("Your map")
  tab.type("Compare with", "Against Ben")
  tab
}

const left_map = ".maps > figure:first-child .map"
const right_map = ".maps > figure:last-child .map"

test "two logbooks' maps are side by side, with the same winner whichever is open" {
  tab = open_match(ann(), ben(2))
  expect tab.texts(css("h2")) == ["Ann reaches further than Ben"]
  expect tab.has_text(css(".atlas header p"), "100% of the floor for Ann, and 33% for Ben.")
  expect tab.texts(css("figcaption"))
    == ["Ann 24 of 24 regions tested", "Ben 6 of 24 regions tested"]
  places = [spots[0], spots[3], far_left]
  expect places.map(it => shade_of(picture(tab, left_map), it)) == [:blue, :blue, :red]
  expect places.map(it => shade_of(picture(tab, right_map), it)) == [:blue, :red, :bare]

  open_logbook(tab, "Ben")
  expect tab.texts(css("figcaption b")) == ["One card", "Three cards"]
  tab.type("Compare with", "Against Ann")
  expect tab.texts(css("h2")) == ["Ann reaches further than Ben"]
  expect tab.texts(css("figcaption b")) == ["Ben", "Ann"]
}

test "a match follows the crowding and the trick, and gives way to my own two tricks" {
  tab = open_match(ann(), ben(3))
  expect tab.texts(css("h2")) == ["No clear difference in reach so far"]
  for choices in [["Packed", "One card"], ["All", "Three cards"]] {
    for choice in choices { tab.click(role(:button, choice)) }
    expect tab.texts(css("h2")) == ["Too early to compare"]
    expect tab.has_text(css(".atlas header p"), "both tested 0 regions")
    expect [left_map, right_map].all(map => shade_of(picture(tab, map), near_top) == :bare)
  }

  tab.type("Compare with", "My own two tricks")
  expect tab.texts(css("h2")) == ["Your map is taking shape"]
  expect tab.texts(css("figcaption b")) == ["One card", "Three cards"]
}

test "a blank map's emblem follows the trick" {
  tab = open_match(rehearsed(), rehearsed())
  beside_one_card = Point { x: 0.127, y: 0.06 }
  expect picture(tab, left_map).color_at(beside_one_card).g < 60
  tab.click(role(:button, "Three cards"))
  expect picture(tab, left_map).color_at(beside_one_card).g > 200
}

test "with different wobbles both maps are shown, and nothing compares them" {
  tab = open_match(ann(), ben(2, tilt: 10))
  expect [left_map, right_map].map(map => shade_of(picture(tab, map), spots[3])) == [:blue, :red]
  expect tab.count(css(".baseline")) == 0
  for choice in ["Alone", "Packed", "Three cards", "All"] {
    tab.click(role(:button, choice))
    expect tab.texts(css("h2")) == ["Different wobbles can't be compared"]
    expect tab.has_text(css(".atlas header p"), "14° for Ann, and by 10° for Ben")
  }
}

test "the open logbook's reach is traced on its rival's map only if their wobbles are the same" {
  tilt = each(14, 10)
  tab = open_match(six_acts(14), six_acts(tilt))
  expect (picture(tab, right_map).color_at(Point { x: 0.714 }).r > 230) == (tilt == 14)
}

test "a match follows the rival's play in another tab, and ends if the rival is deleted" {
  tab = open_match(ann(), ben(3))
  id = key_of(tab, "Ben")
  tab.store(:local, id, json.encode(ben(2)))
  wait(100ms)
  expect tab.texts(css("h2")) == ["Ann reaches further than Ben"]
  tab.store(:local, "{id}.name", none)
  wait(100ms)
  expect tab.texts(css("h2")) == ["Your map is taking shape"]
}

test "typing in the list of rivals sets off no shortcuts" {
  tab = open_match(ann(), ben(2))
  for key in ["m", "n", "?"] { tab.press_in("Compare with", key) }
  expect tab.is_visible("On with the show") and tab.count(role(:dialog)) == 0
}
