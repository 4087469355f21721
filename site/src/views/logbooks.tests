import json
import test_tabs { css, open_blank_tab, open_tab, role, wait }
import ../rules/samples { rehearsed, six_acts, tuned }
import ../testing/controls {
  add_logbook, begin_adding, begin_renaming, delete_logbook, give_name, list_logbooks, listed,
  open_file_of, open_logbook, open_name, saved_file, start_over,
}
import ../testing/eyes { pixel_ratio }
import ../testing/player { answer_blindly, catch_one, guess, wait_out_trial, watch }
import ../testing/saves { all_saved, open_other_tab, open_shelf, open_show, saved_logbook }

with test_tabs

test "a newcomer is Player 1 on both screens, and nothing is saved before they play" {
  tab = open_tab("/")
  expect open_name(tab) == "Player 1" and tab.is_visible("Begin")
  tab.click("Your map")
  expect open_name(tab) == "Player 1" and all_saved(tab).is_empty()
}

test "the save from before there were names is Player 1's, and Ann gets a logbook of her own" {
  set_time_limit(120s)
  old_save = `{"rehearsed":8,"tilt_step":3,"attempts":` + json.encode(six_acts(14).attempts) + "}"
  tab = open_blank_tab()
  tab.store(:local, "logbook", old_save)
  tab.visit("/")
  tab.set_frame_rate(10)
  expect open_name(tab) == "Player 1" and tab.is_visible("Act 7")
  tab.click("Your map")
  expect tab.texts(css("h2")) == ["The hard trick shrinks your reach"]
  expect tab.has_text(css(".atlas header"), "54% of the floor with one card, and 20% with three")

  tab.click("The show")
  add_logbook(tab, " Ann ")
  expect open_name(tab) == "Ann" and tab.is_visible("Rehearsal") and tab.is_visible("0 of 8 trials")
  expect tab.texts(css("figcaption span")) == List.filled(2, "0 of 24 regions tested")

  for _ in 0..3 { guess(tab) }
  tab.reload()
  expect open_name(tab) == "Ann" and tab.is_visible("3 of 8 trials")
  list_logbooks(tab)
  expect listed(tab) == ["Player 1 96 trials, at 14°", "Ann 0 trials, and 3 of 8 in rehearsal"]
  expect tab.stored(:local, "logbook") == old_save
}

test "a name that's taken, blank or too long is refused, with the reason" {
  tab = open_shelf([("Player 1", rehearsed()), ("Ann", Logbook())])
  before = all_saved(tab)
  begin_adding(tab)
  for (name, refused) in [
    ("ANN", Refusal.taken_name),
    ("   ", Refusal.blank_name),
    ("a".repeat(21), Refusal.long_name),
  ] {
    give_name(tab, name)
    expect tab.texts(role(:alert)) == [refused.reason] and all_saved(tab) == before
  }
}

test "typing a name sets off no shortcuts" {
  tab = open_show(rehearsed())
  begin_adding(tab)
  for key in ["m", "n", "?", "space", "1"] { tab.press(key) }
  expect tab.value("Name") == "mn? 1"
  tab.press("escape")
  expect tab.count(role(:dialog)) == 0 and tab.is_visible("Begin")
}

test "logbooks are listed in the order added, and a thirteenth is refused" {
  set_time_limit(120s)
  tab = open_tab("/")
  tab.set_frame_rate(4)
  names = "Zoe Yan Xia Wes Val Uma Tom Sue Ray Quin Pat".split(' ').list()
  for name in names { add_logbook(tab, name) }

  tab.reload()
  begin_adding(tab)
  expect tab.texts(css(".entry b")).join(" ") == "Player 1 " + names.join(" ")
  expect tab.texts(role(:alert)) == [Refusal.shelf_full.reason]
}

test "a logbook that storage has no room for is refused" {
  tab = open_show(rehearsed())
  before = all_saved(tab)
  tab.set_storage_full(true)
  add_logbook(tab, "Ann")
  expect tab.texts(role(:alert)) == [Refusal.no_room.reason] and all_saved(tab) == before
  tab.click("Cancel")
  expect listed(tab) == ["Player 1 0 trials, at 36°"]
}

test "Ben borrows a wobble, which holds through a reload, until he starts over" {
  set_time_limit(180s)
  tab = open_show(six_acts(14))
  tab.resize(1280, 800, pixel_ratio: pixel_ratio)
  begin_adding(tab)
  tab.click("Borrow Player 1's wobble of 14°")
  give_name(tab, "Ben")
  for done in 0..8 {
    if done == 4 { tab.reload() }
    catch_one(tab, 14.0)
  }

  tab.click("Continue")
  guess(tab)
  expect saved_logbook(tab, name: "Ben").attempts.map(it => Int(it.trial.tilt)) == [14]

  start_over(tab)
  expect open_name(tab) == "Ben" and saved_logbook(tab, name: "Ben").tilt() == 36
  catch_one(tab, 36.0)
  expect saved_logbook(tab, name: "Ben").tilt() == 26 and saved_logbook(tab) == six_acts(14)
}

test "a borrowed wobble can be given up before any trial, and can't be lent on until rehearsed" {
  tab = open_show(tuned(14).lend_tilt() else panic("it has rehearsed"))
  begin_adding(tab)
  expect tab.count(role(:checkbox)) == 0 and tab.has_text(role(:dialog), "tunes its own wobble")
  tab.press("escape")
  start_over(tab)
  expect saved_logbook(tab) == Logbook()
}

test "opening another logbook throws away an unanswered trial, and opening the same one doesn't" {
  tab = open_shelf([("Ann", rehearsed()), ("Ben", rehearsed())])
  tab.click(watch(tab, "Begin").suit().label)
  open_logbook(tab, "Ann")
  expect tab.is_visible("I didn't see it")
  before = (saved_logbook(tab), saved_logbook(tab, name: "Ben"))
  for name in ["Ben", "Ann"] {
    open_logbook(tab, name)
    answer_blindly(tab)
    expect open_name(tab) == name and tab.is_visible("Begin")
  }

  expect (saved_logbook(tab), saved_logbook(tab, name: "Ben")) == before
}

test "a logbook can take its own name in capitals, but not another's" {
  tab = open_shelf([("Player 1", rehearsed()), ("Ann", six_acts(14))], open: 1)
  begin_renaming(tab, "Ann")
  give_name(tab, "player 1")
  expect tab.texts(role(:alert)) == [Refusal.taken_name.reason]
  give_name(tab, "ANN")
  expect tab.texts(css(".entry b")) == ["Player 1", "ANN"]
  tab.reload()
  expect open_name(tab) == "ANN" and saved_logbook(tab, name: "ANN") == six_acts(14)
}

test "deleting needs a yes, opens the first that's left, and spares the only one" {
  tab = open_shelf([("Player 1", six_acts(14)), ("Ann", tuned(10)), ("Ben", tuned(7))])
  before = all_saved(tab)
  list_logbooks(tab)
  tab.click("Delete Player 1")
  expect tab.has_text(css("dialog.confirm"), "Delete Player 1?")
  expect tab.has_text(css("dialog.confirm"), "This logbook has 96 trials")
  tab.click("Cancel")
  tab.click("Close")
  expect all_saved(tab) == before

  delete_logbook(tab, "Player 1")
  expect open_name(tab) == "Ann" and tab.stored(:local, "logbook") is none
  delete_logbook(tab, "Ben")
  tab.reload()
  list_logbooks(tab)
  tab.click("Delete Ann")
  expect tab.texts(role(:alert)) == [Refusal.only_one.reason]
  expect listed(tab) == ["Ann 0 trials, at 10°"]
}

test "deleting the open logbook opens the first, and not the one beside it" {
  tab = open_shelf([("Player 1", rehearsed()), ("Ann", tuned(10)), ("Ben", tuned(7))], open: 2)
  delete_logbook(tab, "Ben")
  expect open_name(tab) == "Player 1" and tab.count(role(:alert)) == 0
}

test "two windows play their own logbooks, until one deletes the other's" {
  set_time_limit(120s)
  tab = open_shelf([("Player 1", rehearsed()), ("Ann", rehearsed()), ("Ben", rehearsed())], open: 1)
  tab.click("Begin")
  other = open_other_tab()
  open_logbook(other, "Ben")
  guess(other)
  expect open_name(tab) == "Ann"
  for key in ["2", "0"] { tab.press(key) }
  expect saved_logbook(tab, name: "Ann").attempts.map(it => it.suit) == [:heart]
  expect saved_logbook(tab, name: "Ben").attempts.map(it => it.suit) == [:spade]

  tab.press("n")
  wait_out_trial()
  tab.press("2")
  delete_logbook(other, "Ann")
  wait(100ms)
  expect tab.has_text(role(:alert), "Ann was deleted in another tab, so Player 1 is open now.")
  tab.press("0")
  expect open_name(tab) == "Player 1" and open_name(other) == "Ben"
  expect saved_logbook(tab) == rehearsed()
  for window in [tab, other] {
    window.reload()
    list_logbooks(window)
    expect listed(window) == ["Player 1 0 trials, at 36°", "Ben 1 trial, at 36°"]
  }
}

test "a trial goes on while another tab renames its logbook, and adds and deletes others" {
  set_time_limit(120s)
  tab = open_shelf([("Ann", rehearsed()), ("Ben", rehearsed())])
  tab.click("Begin")
  wait_out_trial()
  other = open_other_tab()
  delete_logbook(other, "Ben")
  begin_renaming(other, "Ann")
  give_name(other, "Annie")
  other.click("Add a logbook")
  give_name(other, "Ann")
  wait(100ms)
  answer_blindly(tab)
  expect open_name(tab) == "Annie" and saved_logbook(tab, name: "Annie").attempts.size == 1
  expect saved_logbook(tab, name: "Ann") == Logbook()
}

test "a yes about a logbook that another tab has since deleted harms no other" {
  set_time_limit(120s)
  (ask, accept) = each(("Start over", "Wipe the maps"), ("Delete Ann", "Delete"))
  tab = open_shelf([("Player 1", six_acts(14)), ("Ann", rehearsed()), ("Ben", tuned(7))], open: 1)
  if accept == "Delete" { list_logbooks(tab) } else { tab.click("Your map") }
  tab.click(ask)
  delete_logbook(open_other_tab(), "Ann")
  wait(100ms)
  before = all_saved(tab)
  tab.click(accept)
  expect open_name(tab) == "Player 1" and all_saved(tab) == before
}

test "two tabs can't delete the last two logbooks, or give two the same name" {
  set_time_limit(120s)
  tab = open_shelf([("Ann", rehearsed()), ("Ben", rehearsed())])
  list_logbooks(tab)
  tab.click("Delete Ann")
  other = open_other_tab()
  delete_logbook(other, "Ben")
  tab.click("Delete")
  expect tab.texts(role(:alert)) == [Refusal.only_one.reason]

  tab.click("Add a logbook")
  tab.store(:local, "logbook.name", "Cat", is_heard: false)
  give_name(tab, "cat")
  expect tab.texts(role(:alert)) == [Refusal.taken_name.reason]
}

test "Ann's file asks for another name here, and is then her equal" {
  set_time_limit(120s)
  tab = open_shelf([("Player 1", rehearsed()), ("Ann", six_acts(14))], open: 1)
  before = all_saved(tab)
  file = saved_file(tab)
  expect tab.downloads()[0].name == "plates-at-the-edge-Ann.json"
  open_file_of(tab, file)
  give_name(tab, "ann")
  expect tab.texts(role(:alert)) == [Refusal.taken_name.reason]
  tab.click("Cancel")
  expect all_saved(tab) == before

  open_file_of(tab, file)
  give_name(tab, "Ann 2")
  expect open_name(tab) == "Ann 2" and tab.is_visible("Act 7")
  expect ["Ann", "Ann 2"].all(name => saved_logbook(tab, name: name) == six_acts(14))

  tab.click("Your map")
  tab.type("Compare with", "Against Ann")
  expect tab.texts(css("h2")) == ["No clear difference in reach so far"]
  expect tab.has_text(css(".atlas header p"), "54% of the floor for Ann 2, and 54% for Ann.")
  expect tab.has_text(css(".atlas header p"), "Ann 2 did better in 0 regions, and Ann in 0.")
}

test "a file opens in another browser, ready to play on" {
  file = saved_file(open_shelf([("Ann", six_acts(14))]))
  other = open_tab("/", browser: "phone")
  other.set_frame_rate(10)
  list_logbooks(other)
  open_file_of(other, file)
  guess(other)
  other.reload()
  list_logbooks(other)
  expect open_name(other) == "Ann"
  expect listed(other) == ["Player 1 0 trials, and 0 of 8 in rehearsal", "Ann 97 trials, at 14°"]
}

fn with_first(text: Str, part: Str, changed: Str) -> Text {
  (start, end) = text.cut_text(part)
  start + changed + (end else panic("it has no {part}"))
}

test "a file that's cut off or tampered with is refused, with the reason" {
  tab = open_shelf([("Ann", six_acts(14))])
  file = saved_file(tab)
  before = all_saved(tab)
  for (text, refused) in [
    ("{file[..file.size / 2]}", Refusal.not_a_logbook),
    (with_first(file, `"tilt":14,"is_rehearsal"`, `"tilt":19,"is_rehearsal"`), Refusal.mixed_tilts),
    (with_first(file, "one_card", "three_cards"), Refusal.tricks_out_of_order),
  ] {
    open_file_of(tab, text)
    expect tab.texts(role(:alert)) == [refused.reason]
  }

  open_file_of(tab, [0x89, 0x50, 0x4e, 0x47])
  expect tab.texts(role(:alert)) == [Refusal.not_a_logbook.reason]
  expect all_saved(tab) == before and listed(tab).size == 1
}

test "a file is refused if it would be the thirteenth logbook, or storage is full" {
  (count, refused) = each((12, Refusal.shelf_full), (11, Refusal.no_room))
  names = List.filled_by(count, i => "Player {i + 1}")
  tab = open_shelf(names.map(name => (name[..], Logbook())))
  before = all_saved(tab)
  tab.set_storage_full(refused == :no_room)
  list_logbooks(tab)
  open_file_of(tab, to_file(Player { name: "Ann", logbook: six_acts(14) }))
  expect tab.texts(role(:alert)) == [refused.reason] and all_saved(tab) == before
  expect listed(tab).size == count and open_name(tab) == "Player 1"
}

test "adding, renaming and sending save a name as it was typed, and not as it's shown" {
  set_time_limit(120s)
  (added, renamed) = ("דן\u{202e}", "رات 2")
  tab = open_show(rehearsed())
  add_logbook(tab, added)
  expect saved_logbook(tab, name: added) == Logbook()

  list_logbooks(tab)
  tab.click(css("li:last-child .entry + button"))
  expect tab.value("Name") == added
  give_name(tab, renamed)
  tab.click("Close")
  expect saved_logbook(tab, name: renamed) == Logbook()

  file = saved_file(tab)
  expect Str(from_file(file).name) == renamed
  expect tab.downloads()[0].name == "plates-at-the-edge-{renamed}.json"
  open_file_of(tab, file)
  expect tab.is_visible("Choose another name")
}
