import json
import test_tabs { css, open_tab, wait }
import ../rules/samples { near_top, play, seasoned, six_acts, tuned }
import ../testing/controls { start_over }
import ../testing/player { watch }
import ../testing/saves { all_saved, key_of, open_shelf, open_show, saved_logbook }

with test_tabs

test "starting over asks first, and then goes back to the rehearsal" {
  tab = open_show(seasoned())
  tab.click("Your map")
  tab.click("Start over")
  tab.press("escape")
  expect saved_logbook(tab) == seasoned()

  tab.click("Start over")
  tab.click("Wipe the maps")
  expect saved_logbook(tab) == Logbook()
  expect tab.is_visible("Rehearsal") and tab.is_visible("0 of 8 trials")

  tab.click("Your map")
  expect tab.is_disabled("Start over") and tab.is_disabled("Save a poster")
}

test "the question names Ann and her trials, whichever maps are on screen" {
  set_time_limit(120s)
  var ann = six_acts(14)
  while ann.attempts.size < 128 { play(edit ann, near_top, :caught) }
  tab = open_shelf([("Ann", ann), ("Ben", six_acts(14))])
  before = all_saved(tab)
  tab.click("Your map")
  for maps in ["My own two tricks", "Against Ben"] {
    tab.type("Compare with", maps)
    tab.click("Start over")
    expect tab.texts(css("dialog.confirm :is(h2, p)")) == [
      "Start Ann over?",
      "Ann has 128 trials. This logbook's one-card and three-card maps both go, and a new rehearsal "
        + "will tune the wobble again. No other logbook changes.",
    ]

    tab.click("Cancel")
    expect all_saved(tab) == before
  }

  for button in ["Start over", "Wipe the maps"] { tab.click(button) }
  expect saved_logbook(tab) == Logbook() and saved_logbook(tab, name: "Ben") == six_acts(14)
}

test "a yes wipes the one logbook that the question names, and as many trials as it gives" {
  set_time_limit(120s)
  (open, has_missed_a_trial) = (each(0..3), each(false, true))
  var books: List<(Str, Logbook)> = [("Ann", six_acts(14)), ("Ben", seasoned()), ("Cy", tuned(7))]
  tab = open_shelf(books, open: open)
  tab.click("Your map")
  tab.type("Compare with", "Against {books[(open + 1) % 3].0}")
  if has_missed_a_trial {
    play(edit books[open].1, near_top, :caught)
    tab.store(:local, key_of(tab, books[open].0), json.encode(books[open].1), is_heard: false)
  }

  tab.click("Start over")
  question = tab.texts(css("dialog.confirm"))[0]
  tab.click("Wipe the maps")
  for (name, before) in books {
    is_wiped = saved_logbook(tab, name: name) != before
    expect question.contains(name) == is_wiped
    expect question.contains(" {before.attempts.size} trial") == is_wiped
  }
}

test "starting over in one tab ends the trial that's open in another" {
  tab = open_show(seasoned())
  tab.click(watch(tab, "Begin").suit().label)

  start_over(open_tab("/"))
  wait(100ms)
  expect tab.is_visible("Begin") and tab.is_visible("Rehearsal")
  expect saved_logbook(tab) == Logbook()
}

test "the poster is a PNG of 1800 by 1260" {
  set_time_limit(120s)
  tab = open_show(seasoned())
  tab.click("Your map")
  tab.click("Save a poster")

  // The browser encodes the picture in real time, so no wait on the page's clock is sure to be
  // enough.
  while tab.downloads().is_empty() { wait(100ms) }
  expect tab.downloads().size == 1
  poster = tab.downloads()[0]
  expect poster.name == "plates-at-the-edge.png"
  expect poster.body[1..].starts_with("PNG")
  expect poster.body.be32(16) == 1800 and poster.body.be32(20) == 1260
}

test "each choice of crowding gets its own poster" {
  set_time_limit(120s)
  tab = open_show(seasoned())
  tab.click("Your map")
  for saved, choice in ["All", "Alone", "Packed"] {
    tab.click(choice)
    tab.click("Save a poster")
    while tab.downloads().size == saved { wait(100ms) }
  }

  expect Set.of(tab.downloads().map(poster => poster.body)).size == 3
}
