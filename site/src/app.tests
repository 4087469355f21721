import test_tabs { css, open_tab, wait }
import ./rules/logbook { Logbook }
import ./rules/plate { Crowding, plate_radius, plates }
import ./rules/samples { near_top, play, rehearsed, seasoned }
import ./rules/spot { spots }
import ./testing/eyes { picture, picture_width, pixels_into, tipped_spots }
import ./testing/player {
  answer_blindly, answer_right, answer_unseen, wait_out_trial, watch, watch_flash,
}
import ./testing/saves { open_show, saved_logbook }

with test_tabs

test "a newcomer who follows the README gets from the rehearsal to a first map" {
  set_time_limit(180s)
  tab = open_tab("/")
  tab.set_frame_rate(10)
  for (trials, ending) in [(8, "Continue"), (16, "See map")] {
    for done in 0..trials {
      tab.click(if done == 0 { "Begin" } else { "Next" })
      wait_out_trial()
      answer_unseen(tab, "Heart")
    }

    wait(1s)
    tab.click(ending)
  }

  expect tab.texts(css(".atlas header > *")) == [
    "Your map is taking shape",
    "To compare the tricks, 6 regions have to be tested with both. So far you have 0.",
  ]

  wait(1s)
  tab.click("On with the show")
  expect tab.texts(css("hgroup > *")) == ["Act 2", "Three cards"]
}

test "the plate and the card that are shown are the ones that are scored" {
  tab = open_show(rehearsed())
  scene = picture(tab, "#scene")
  size = scene.size
  for button in ["Begin", "Next", "Next"] {
    glimpse = watch(tab, button)
    expect glimpse.cards.size == 1 and tipped_spots(scene).is_empty()
    place = glimpse.spot().position()
    tab.click(glimpse.suit().label)
    tab.point_at(css(".stage"), pixels_into(size, place.x), pixels_into(size, place.y))
    tab.pointer_down()
    tab.pointer_up()
  }

  expect saved_logbook(tab).attempts.map(it => it.outcome()) == [:caught, :caught, :caught]
}

test "the second act shows three cards, and the odd one out is the answer" {
  var logbook = rehearsed()
  for _ in 0..16 { play(edit logbook, near_top, :caught) }
  tab = open_show(logbook)
  glimpse = watch(tab, "Begin")
  expect glimpse.cards.size == 3
  tab.click(glimpse.spot().label())
  tab.click(glimpse.suit().label)
  expect saved_logbook(tab).attempts[16].outcome() == :caught
}

test "a double click on the last answer records one trial, and doesn't begin another" {
  tab = open_show(rehearsed())
  glimpse = watch(tab, "Begin")
  tab.click(glimpse.spot().label())
  tab.point_at("Diamond", 15.0, 48.0)
  tab.double_click("Diamond")
  expect saved_logbook(tab).attempts.size == 1 and tab.is_visible("Next")
}

test "a trial is thrown away if the tab is hidden before the flash" {
  tab = open_show(rehearsed())
  tab.click("Begin")
  wait(300ms)
  tab.hide()
  wait(3s)
  tab.show()
  wait(2s)
  expect tab.is_visible("Try again") and saved_logbook(tab).attempts.is_empty()
}

test "a missed plate falls off its pole, and a caught one stays up" {
  tab = open_show(rehearsed())
  missed = watch(tab, "Begin")
  answer_unseen(tab, missed.suit().label)
  wait(1500ms)
  expect tipped_spots(picture(tab, "#scene")) == [missed.spot()]

  caught = watch(tab, "Next")
  answer_right(tab, caught)
  wait(1500ms)
  expect tipped_spots(picture(tab, "#scene")).is_empty()
}

test "the sound stays off after a reload" {
  tab = open_show(rehearsed())
  expect tab.attribute("Sound", "aria-pressed") == "true"
  tab.click("Sound")
  tab.reload()
  expect tab.attribute("Sound", "aria-pressed") == "false"
}

test "both screens fit a small window, with the whole stage in view" {
  (width, height) = each((360, 640), (800, 360), (820, 1100), (1024, 640))
  tab = open_show(seasoned())
  tab.resize(width, height)
  stage = tab.bounding_box(css("#scene"))
  expect stage.x >= 0.0 and stage.y + stage.height <= F64(height)
  expect not tab.overflows_horizontally(css("html"))

  tab.click("Your map")
  expect not tab.overflows_horizontally(css("html"))
}

test "nothing that a person does at random breaks the page" {
  set_time_limit(120s)
  open_show(rehearsed()).run_random_steps(60)
}

test "a trial brings the whole stage back into view" {
  tab = open_show(seasoned())
  tab.resize(360, 640)
  tab.scroll_by(css("#scene"), 0.0, 150.0)
  expect tab.bounding_box(css("#scene")).y < -20.0
  tab.click("Begin")
  wait(500ms)
  expect tab.bounding_box(css("#scene")).y > -1.0
}

test "a trial isn't scored if a second press of Space scrolls the stage away" {
  tab = open_show(rehearsed())
  tab.resize(800, 360)
  tab.press("space")
  wait(200ms)
  tab.press("space")
  wait_out_trial()
  scene = tab.bounding_box(css("#scene"))
  expect scene.y + scene.height / 2.0 < 0.0
  answer_blindly(tab)
  expect saved_logbook(tab).attempts.is_empty() and tab.is_visible("Try again")
}

test "the crowding on stage is the one that's recorded" {
  set_time_limit(120s)
  tab = open_show(rehearsed())
  scene = picture(tab, "#scene")
  var seen = List<Crowding>()
  while Set.of(seen).size < 3 {
    tab.press("n")
    wait(600ms)
    shown = Crowding.all.last_where(crowding => {
      plates(crowding).all(plate => scene.color_at(plate.position()).a == 255)
    })

    seen.push(shown else panic("the main plates are always up"))
    wait(1500ms)
    answer_blindly(tab)
  }

  expect saved_logbook(tab).attempts.map(attempt => attempt.trial.crowding) == seen
}

test "a player who caught everything in rehearsal gets a wobble that barely tips" {
  var logbook = Logbook()
  while logbook.is_rehearsing() { play(edit logbook, near_top, :caught) }
  tab = open_show(logbook)
  tab.click("Begin")
  glimpse = watch_flash(tab)
  expect glimpse.cards.size == 1 and glimpse.tipped.is_empty()
}

test "a screen that's too slow to show the flash is never scored, and one that keeps up is" {
  (frames_a_second, due) = each((9, "Try again"), (10, "I didn't see it"))
  tab = open_show(rehearsed())
  tab.set_frame_rate(frames_a_second)
  tab.click("Begin")
  wait(3s)
  expect ["Try again", "I didn't see it"].filter(label => tab.is_visible(label)) == [due]
}

test "every plate's button lies over it" {
  (width, height) = each((1280, 800), (360, 640))
  tab = open_show(rehearsed())
  tab.resize(width, height)
  _ = watch(tab, "Begin")
  scene = tab.bounding_box(css("#scene"))
  for spot in spots {
    button = tab.bounding_box(spot.label())
    x = scene.x + pixels_into(scene.width, spot.position().x)
    y = scene.y + pixels_into(scene.height, spot.position().y)
    expect (button.x + button.width / 2.0 - x).hypot(button.y + button.height / 2.0 - y) < 1.0
    expect button.width > scene.width * 2.0 * plate_radius / picture_width
  }
}
