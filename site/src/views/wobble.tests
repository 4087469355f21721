import json
import test_tabs { BrowserTab, css, open_blank_tab, open_tab, role, wait }
import ../rules/logbook { Logbook }
import ../rules/samples { chosen, near_top, play, six_acts, tuned }
import ../rules/spot { spots }
import ../testing/controls {
  begin_adding, choose_size, give_name, list_logbooks, listed, open_file_of, open_logbook,
  open_name, saved_file, start_over,
}
import ../testing/eyes { pixel_ratio }
import ../testing/player { answer_blindly, catch_one, guess, wait_out_trial, watch_at }
import ../testing/saves { all_saved, open_other_tab, open_shelf, open_show, saved_logbook }

with test_tabs

fn shown(tab: BrowserTab) -> Text { tab.texts(css("#wobble-size"))[0] }

// Gives a tab a screen on which a plate's lean can be measured.
fn sharp(tab: BrowserTab) -> BrowserTab {
  tab.resize(1280, 800, pixel_ratio: pixel_ratio)
  tab.set_frame_rate(20)
  tab
}

fn miss_one(tab: BrowserTab, tilt: F64) {
  tab.click(watch_at(tab, tilt).suit().label)
  tab.press("0")
  expect tab.is_visible("Smash!")
}

test "the eight sizes are offered, and a choice is saved at once and begins no trial" {
  set_time_limit(120s)
  tab = open_tab("/")
  tab.click("Wobble")
  expect tab.texts(role(:menuitemradio)) == ["36°", "26°", "19°", "14°", "10°", "7°", "5°", "3°"]
  tab.press("escape")
  expect shown(tab) == "Tuning" and all_saved(tab).is_empty()
  for tilt in tilts {
    choose_size(tab, "{tilt}°")
    expect shown(tab) == "{tilt}°" and saved_logbook(tab) == chosen(tilt)
    expect tab.is_visible("Begin")
  }
}

test "a newcomer's 10° holds through eight catches and a reload, and into Act 1" {
  set_time_limit(180s)
  tab = sharp(open_tab("/"))
  expect shown(tab) == "Tuning"
  choose_size(tab, "10°")
  for done in 0..8 {
    if done == 4 { tab.reload() }
    expect shown(tab) == "10°"
    catch_one(tab, 10.0)
  }

  tab.click("Continue")
  _ = watch_at(tab, 10.0, among: spots)
  expect tab.is_visible("Act 1")
}

test "a choice after two catches keeps the place, and holds through six misses" {
  set_time_limit(180s)
  tab = sharp(open_tab("/"))
  for tilt in [36.0, 26.0] { catch_one(tab, tilt) }
  expect shown(tab) == "Tuning" and saved_logbook(tab).tilt() == 19
  choose_size(tab, "7°")
  expect tab.is_visible("2 of 8 trials") and tab.is_visible("Caught it!")
  for _ in 0..6 { miss_one(tab, 7.0) }
  expect tab.is_visible("That's the rehearsal. From here on, plates tip by 7°.")
}

test "Ann chooses Player 1's size after her rehearsal, and can then compare and lend it" {
  set_time_limit(120s)
  tab = open_shelf([("Player 1", six_acts(14)), ("Ann", tuned(5))], open: 1)
  expect shown(tab) == "5°" and match_headline(tab) == "Different wobbles can't be compared"
  choose_size(tab, "14°")
  expect tab.is_visible("Act 1") and tab.is_visible("0 of 16 trials") and tab.is_visible("Begin")
  expect match_headline(tab) == "Too early to compare"

  list_logbooks(tab)
  expect listed(tab) == ["Player 1 96 trials, at 14°", "Ann 0 trials, at 14°"]
  for control in ["Add a logbook", "Borrow Ann's wobble of 14°"] { tab.click(control) }
  give_name(tab, "Cy")
  expect open_name(tab) == "Cy" and shown(tab) == "14°"
}

fn match_headline(tab: BrowserTab) -> Text {
  tab.click("Your map")
  tab.type("Compare with", "Against Player 1")
  headline = tab.texts(css("h2"))[0]
  tab.click("The show")
  headline
}

test "Ben's choice replaces what he borrowed, goes into his file, and lasts until he starts over" {
  set_time_limit(180s)
  tab = sharp(open_show(six_acts(14)))
  begin_adding(tab)
  tab.click("Borrow Player 1's wobble of 14°")
  give_name(tab, "Ben")
  expect shown(tab) == "14°" and tab.has_text(css(".aside"), "borrowed")
  choose_size(tab, "26°")
  expect saved_logbook(tab) == six_acts(14)
  aside = "The rehearsal isn't scored. Your wobble stays at the 26° that you chose."
  expect tab.texts(css(".aside")) == [aside]
  for _ in 0..3 { catch_one(tab, 26.0) }

  open_file_of(tab, saved_file(tab))
  give_name(tab, "Ben 2")
  expect open_name(tab) == "Ben 2" and tab.is_visible("3 of 8 trials")
  expect tab.texts(css(".aside")) == [aside]
  for _ in 0..2 { catch_one(tab, 26.0) }

  open_logbook(tab, "Ben")
  start_over(tab)
  expect shown(tab) == "Tuning"
  for tilt in [36.0, 26.0] { catch_one(tab, tilt) }
}

test "choosing the size that's shown changes nothing" {
  tab = open_show(each(tuned(14), chosen(14), tuned(14).lend_tilt() else panic("it can lend")))
  before = (all_saved(tab), tab.texts(css(".playbill")))
  choose_size(tab, "14°")
  expect (all_saved(tab), tab.texts(css(".playbill"))) == before
}

test "the control can't be used from a trial's start until its interruption or verdict" {
  tab = open_show(tuned(14))
  tab.click("Begin")
  expect tab.is_disabled("Wobble")
  for key in ["?", "escape"] { tab.press(key) }
  choose_size(tab, "7°")
  tab.click("Try again")
  wait_out_trial()
  for key in ["1", "0"] {
    expect tab.is_disabled("Wobble")
    tab.press(key)
  }

  expect not tab.is_disabled("Wobble") and saved_logbook(tab).attempts[0].trial.tilt == 7
}

test "a size can be chosen until the first scored trial, and then the control says why not" {
  var logbook = Logbook()
  for _ in 0..7 { play(edit logbook, near_top, :missed) }
  tab = open_show(logbook)
  guess(tab)
  choose_size(tab, "19°")
  expect tab.is_visible("That's the rehearsal. From here on, plates tip by 19°.")
  tab.click("Continue")
  guess(tab)
  tab.click("Wobble")
  expect shown(tab) == "19°" and tab.count(role(:menuitemradio)) == 0
  expect tab.has_text(role(:dialog), "has scored trials at 19°, and its maps need one wobble")

  // The reason could cover a plate if it stayed up.
  tab.press("n")
  expect tab.count(role(:dialog)) == 0 and tab.is_disabled("Wobble")
}

test "a choice that can't be saved is owned up to, is played, and goes into the next save" {
  tab = open_show(tuned(14))
  tab.set_storage_full(true)
  choose_size(tab, "7°")
  expect tab.has_text(role(:alert), "The latest changes to Player 1 couldn't be saved")
  expect shown(tab) == "7°" and saved_logbook(tab) == tuned(14)
  tab.set_storage_full(false)
  guess(tab)
  expect saved_logbook(tab).attempts[0].trial.tilt == 7 and tab.count(role(:alert)) == 0
}

test "Cy's choice in one window throws away her trial in the other, and both play the new size" {
  set_time_limit(180s)

  // The waiting trial is at 36°, so choosing that changes only whether the wobble is fixed.
  tilt = each(19, 36)
  var logbook = Logbook()
  for _ in 0..2 { play(edit logbook, near_top, :missed) }
  tab = sharp(open_shelf([("Cy", logbook)]))
  tab.click("Begin")
  wait_out_trial()
  expect tab.is_visible("I didn't see it") and tab.is_disabled("Wobble")

  other = sharp(open_other_tab())
  choose_size(other, "{tilt}°")
  wait(100ms)
  answer_blindly(tab)
  for window in [tab, other] {
    expect shown(window) == "{tilt}°"
    expect window.is_visible("2 of 8 trials") and window.is_visible("Begin")
  }

  for window in [tab, other] { catch_one(window, F64(tilt)) }
}

test "a trial goes on while another tab chooses the same size, and one for another logbook" {
  set_time_limit(120s)
  tab = open_shelf([("Ann", tuned(14)), ("Ben", Logbook())])

  // Saving this older text again would change it, and so end the trial.
  tab.store(:local, "logbook", `{"rehearsed":8,"tilt_step":3,"attempts":[]}`)
  tab.click("Begin")
  wait_out_trial()
  other = open_other_tab()
  choose_size(other, "14°")
  open_logbook(other, "Ben")
  choose_size(other, "5°")
  wait(100ms)
  answer_blindly(tab)
  expect saved_logbook(tab).attempts.map(it => Int(it.trial.tilt)) == [14]
  expect saved_logbook(tab, name: "Ben") == chosen(5)
}

test "a frozen tab's choice leaves alone the trials that were scored meanwhile" {
  tab = open_show(tuned(14))
  tab.store(:local, "logbook", json.encode(six_acts(14)), is_heard: false)
  choose_size(tab, "7°")
  expect saved_logbook(tab) == six_acts(14) and shown(tab) == "14°" and tab.is_visible("Act 7")
}

test "a frozen tab's trial isn't recorded at a size that has since been replaced" {
  tab = open_show(Logbook())
  tab.store(:local, "logbook", json.encode(chosen(7)), is_heard: false)
  guess(tab)
  expect saved_logbook(tab) == chosen(7) and shown(tab) == "7°"
}

test "a choice in a tab that couldn't save never replaces another tab's trials" {
  tab = open_show(tuned(14))
  tab.set_storage_full(true)
  choose_size(tab, "7°")
  tab.set_storage_full(false)
  tab.store(:local, "logbook", json.encode(six_acts(14)))
  choose_size(tab, "5°")
  expect saved_logbook(tab) == six_acts(14) and shown(tab) == "5°"
  expect tab.has_text(role(:alert), "couldn't be saved")
}

test "a choice for a logbook that another tab has deleted goes to no other" {
  is_heard = each(true, false)
  tab = open_shelf([("Ann", Logbook()), ("Ben", tuned(14))])
  tab.click("Wobble")
  for key in ["logbook.name", "logbook"] { tab.store(:local, key, none, is_heard: is_heard) }
  if not is_heard { tab.click(role(:menuitemradio, "7°")) }
  expect tab.has_text(role(:alert), "Ann was deleted") and tab.count(role(:menuitemradio)) == 0
  expect saved_logbook(tab, name: "Ben") == tuned(14) and tab.stored(:local, "logbook") is none
}

test "in a window 320 wide, the keyboard alone chooses 3°, and then plays a trial" {
  (pick, begin) = each(("enter", "n"), ("space", "shift+tab shift+tab space"))
  tab = open_tab("/")
  tab.resize(320, 640)
  tab.set_frame_rate(20)
  for key in ["tab", "tab", pick] { tab.press(key) }
  for _ in 0..7 { tab.press("down") }
  expect shown(tab) == "Tuning"
  tab.press(pick)
  wait_out_trial()
  expect shown(tab) == "3°" and tab.is_visible("Begin")
  ring = tab.bounding_box(css("#scene"))
  expect 0.0 <= ring.x <= 320.0 - ring.width and 0.0 <= ring.y <= 640.0 - ring.height
  expect not tab.overflows_horizontally(css("html"))

  for key in begin.split(' ') { tab.press(key) }
  wait_out_trial()
  for key in ["1", "up", "enter"] { tab.press(key) }
  expect tab.is_visible("1 of 8 trials") and shown(tab) == "3°" and saved_logbook(tab).tilt() == 3
}

test "on a phone a finger chooses, and the sizes keep clear of Begin" {
  set_time_limit(120s)
  tab = open_blank_tab()
  tab.add_touch_screen()
  tab.resize(320, 640)
  tab.visit("/")
  begin = tab.bounding_box("Begin")
  for tilt in tilts {
    tab.tap("Wobble")
    expect tab.bounding_box(role(:menu)).x > begin.x + begin.width
    tab.tap(role(:menuitemradio, "{tilt}°"))
    expect shown(tab) == "{tilt}°" and tab.is_visible("Begin")
  }
}

test "no trial begins behind the sizes, by key or by pointer" {
  tab = open_show(Logbook())
  tab.click("Wobble")
  tab.press("n")
  expect tab.count(role(:menuitemradio)) == 8
  begin = tab.bounding_box("Begin")
  tab.point_at(css(".floating-backdrop"), begin.x + 10.0, begin.y + 10.0)
  tab.pointer_down()
  tab.pointer_up()
  expect tab.count(role(:menuitemradio)) == 0 and tab.is_visible("Begin")
}

test "the help says how and until when a size can be chosen" {
  tab = open_tab("/")
  tab.press("?")
  expect tab.has_text(role(:dialog), "press Wobble between trials. Your first scored trial fixes")
}
