import test_tabs { BrowserTab, css, role, wait }
import ../player { Shade, open_show, picture, saved_logbook, shade_of, watch }
import ../rules/point { Point }
import ../rules/samples { far_left, near_top, play, rehearsed, seasoned }
import ../rules/spot { Ring, Spot, spots }

with test_tabs

fn shades_outward(tab: BrowserTab, trick: Trick) -> List<Shade> {
  map = picture(tab, ".map[data-trick={trick.name}]")
  Ring.all.map(ring => shade_of(map, Spot { ring, direction: :bottom_left }))
}

test "the maps and the headline follow the choice of crowding" {
  tab = open_show(seasoned())
  tab.click("Your map")
  tab.click("Alone")
  expect tab.texts(css("h2")) == ["The hard trick shrinks your reach by 63%"]
  expect shades_outward(tab, :one_card) == [:blue, :blue, :red]
  expect shades_outward(tab, :three_cards) == [:blue, :red, :red]

  tab.click("Packed")
  expect tab.texts(css("h2")) == ["The hard trick shrinks your reach by 100%"]
  expect shades_outward(tab, :one_card) == [:blue, :red, :red]
  expect shades_outward(tab, :three_cards) == [:red, :red, :red]

  tab.click("Flanked")
  expect tab.texts(css("h2")) == ["Nothing is painted yet"]
  expect shades_outward(tab, :one_card) == [:bare, :bare, :bare]
}

test "the hard trick's map has its own reach in ink, and the easy trick's in yellow" {
  tab = open_show(seasoned())
  tab.click("Your map")
  tab.click("Alone")
  map = picture(tab, ".map[data-trick=three_cards]")
  own = map.color_at(Point { x: 0.486 })
  traced = map.color_at(Point { x: 0.714 })
  expect own.r < 60 and own.b < 80
  expect traced.r > 230 and traced.g > 190 and traced.b < 80
}

test "the easy trick's reach isn't traced over a region that the hard trick hasn't tested" {
  var logbook = rehearsed()
  for spot in spots[..16] {
    play(edit logbook, spot, if spot.ring == :inner { :caught } else { :missed })
  }

  tab = open_show(logbook)
  tab.click("Your map")
  on_the_line = Point { x: 0.485 }
  expect picture(tab, ".map[data-trick=one_card]").color_at(on_the_line).b < 80
  expect picture(tab, ".map[data-trick=three_cards]").color_at(on_the_line).b > 180
}

test "pointing at a region gives its count" {
  var logbook = rehearsed()
  play(edit logbook, far_left, :caught)
  play(edit logbook, far_left, :missed)
  play(edit logbook, far_left, :wrong_suit)
  tab = open_show(logbook)
  tab.click("Your map")
  size = picture(tab, ".map[data-trick=one_card]").size
  tab.point_at(css("figure[data-trick=one_card] .dish"), size * (0.5 - 0.83 / 2.16), size / 2.0)
  wait(500ms)
  expect tab.texts(role(:tooltip)) == ["Outer ring, left: 1 of 2"]
}

test "an act ends at the map, and the show goes on to the next one" {
  var logbook = rehearsed()
  for _ in 0..15 { play(edit logbook, near_top, :caught) }
  tab = open_show(logbook)
  tab.click(watch(tab, "Begin").suit().label)
  tab.click("I didn't see it")
  wait(1s)
  tab.click("See map")
  expect tab.texts(css("h2")) == ["Your map is taking shape"]

  wait(1s)
  tab.click("On with the show")
  expect tab.texts(css("hgroup > *")) == ["Act 2", "Three cards"] and tab.is_visible("Begin")
}

test "leaving for the map in the middle of a trial throws it away" {
  tab = open_show(rehearsed())
  tab.click("Begin")
  wait(500ms)
  tab.click("Your map")
  tab.click("The show")
  wait(2s)
  expect tab.is_visible("Begin") and saved_logbook(tab).attempts.is_empty()
}
