import test_tabs { role, wait }
import ./rules/samples { rehearsed }
import ./testing/player { wait_out_trial, watch, watch_flash }
import ./testing/saves { open_show, saved_logbook }

with test_tabs

test "a whole trial can be played from the keyboard, and the aim starts afresh in the next" {
  tab = open_show(rehearsed())
  tab.press("space")
  glimpse = watch_flash(tab)
  wait(500ms)
  for key in ["{Int(glimpse.suit()) + 1}", "left", "left", "enter"] { tab.press(key) }
  attempt = saved_logbook(tab).attempts[0]
  expect attempt.suit == glimpse.suit()
  expect attempt.sighting == :at(Spot { ring: :middle, direction: :left })
  expect tab.is_focused("Next")

  tab.press("n")
  wait_out_trial()
  tab.press("up")
  expect tab.is_focused("Inner ring, top")
}

test "an arrow aims at a plate after a click on the show's own tab" {
  tab = open_show(rehearsed())
  tab.click("The show")
  tab.press("n")
  wait_out_trial()
  for key in ["1", "left", "enter"] { tab.press(key) }
  expect saved_logbook(tab).attempts.size == 1
}

test "wherever the focus was before a trial, its keys answer it and do nothing else" {
  set_time_limit(120s)
  tab = open_show(rehearsed())
  tab.set_frame_rate(10)
  for control in ["Begin", "Sound", "How it works", "The show"] {
    tab.press_in(control, "n")
    wait_out_trial()
    for key in ["enter", "1", "right", "enter"] { tab.press(key) }
    expect tab.is_focused("Next") and tab.attribute("Sound", "aria-pressed") == "true"
  }

  expect saved_logbook(tab).attempts.map(attempt => attempt.sighting)
    == List.filled(4, :at(Spot { ring: :inner, direction: :right }))
}

test "keys that are pressed too early, or again, change nothing" {
  tab = open_show(rehearsed())
  tab.press("n")
  for key in ["1", "0", "n"] { tab.press(key) }
  wait_out_trial()
  for key in ["n", "0"] { tab.press(key) }
  expect saved_logbook(tab).attempts.is_empty()

  for key in ["3", "2", "0"] { tab.press(key) }
  expect saved_logbook(tab).attempts.map(it => (it.suit, it.sighting)) == [(Suit.club, :unseen)]
}

test "holding Enter on a plate doesn't skip the verdict" {
  tab = open_show(rehearsed())
  tab.click(watch(tab, "Begin").suit().label)
  tab.press("up")
  tab.key_down("enter")
  wait(600ms)
  tab.key_repeat("enter")
  tab.key_up("enter")
  expect tab.is_visible("Next") and tab.is_visible("1 of 16 trials")
}

test "opening the help over a trial throws the trial away" {
  tab = open_show(rehearsed())
  tab.click("Begin")
  tab.press("?")
  expect tab.is_visible(role(:dialog, "How it works"))
  wait_out_trial()
  tab.press("escape")
  expect tab.is_visible("Interrupted") and tab.is_visible("Try again")
}

test "no trial begins or is answered behind the help" {
  tab = open_show(rehearsed())
  for key in ["?", "n"] { tab.press(key) }
  wait_out_trial()
  tab.press("escape")
  expect tab.is_visible("Begin")

  _ = watch(tab, "Begin")
  for key in ["?", "1", "0", "escape"] { tab.press(key) }
  expect tab.is_visible("I didn't see it") and saved_logbook(tab).attempts.is_empty()
}

test "each number key and each button names its own suit" {
  set_time_limit(120s)
  is_by_key = each(true, false)
  tab = open_show(rehearsed())
  for (key, label) in [("1", "Spade"), ("2", "Heart"), ("3", "Club"), ("4", "Diamond")] {
    tab.press("n")
    wait_out_trial()
    if is_by_key { tab.press(key) } else { tab.click(label) }
    tab.press("0")
  }

  expect saved_logbook(tab).attempts.map(it => it.suit) == [:spade, :heart, :club, :diamond]
}

test "M goes to the map and back" {
  tab = open_show(rehearsed())
  tab.press("m")
  expect tab.is_visible("Nothing is painted yet")
  tab.press("m")
  expect tab.is_visible("Begin")
}

test "N on the map goes back to the show, and begins no trial" {
  tab = open_show(rehearsed())
  tab.click("Your map")
  expect not tab.is_visible("Begin")
  tab.press("n")
  wait(3s)
  expect tab.is_visible("Begin")
}

test "the help says what a fair match needs" {
  tab = open_show(rehearsed())
  tab.press("?")
  expect tab.has_text(role(:dialog), "A fair match needs the same screen and viewing distance.")
}
