import test_tabs { BrowserTab, role, wait }
import ../rules/samples { near_top, play, rehearsed, seasoned, tuned, with_trials }
import ../testing/controls {
  choose_size, delete_logbook, list_logbooks, listed, open_logbook, start_over,
}
import ../testing/player { answer_blindly, guess, wait_out_trial }
import ../testing/saves { all_saved, key_of, open_other_tab, open_shelf, open_show, saved_logbook }

with test_tabs

test "a page loads with the logbook that was last opened, and a trial joins only that one" {
  tab = open_shelf([("Player 1", seasoned()), ("Ann", tuned(14)), ("Ben", tuned(14))], open: 1)
  guess(tab)
  expect saved_logbook(tab, name: "Ann").attempts.size == 1
  expect saved_logbook(tab) == seasoned() and saved_logbook(tab, name: "Ben") == tuned(14)
}

test "a logbook that can't be read is owned up to, and the others are unharmed" {
  tab = open_shelf([("Ann", seasoned()), ("Ben", tuned(14))])
  tab.store(:local, key_of(tab, "Ben"), `{"rehearsed":8,"attem`)
  before = all_saved(tab)
  tab.reload()
  notice = "The trials that were saved for Ben couldn't be read."
  expect tab.texts(role(:alert)) == [notice] and tab.is_visible("Act 9")
  tab.click("Your map")
  expect tab.texts(role(:alert)) == [notice] and all_saved(tab) == before
}

test "a saved name that's too long gives way to the first Player that's free" {
  too_long = "x".repeat(21)
  tab = open_shelf([
    ("Ann", with_trials(16)),
    (too_long, with_trials(32)),
    ("Player 1", with_trials(48)),
  ])
  list_logbooks(tab)
  expect listed(tab)
    == ["Ann 16 trials, at 14°", "Player 2 32 trials, at 14°", "Player 1 48 trials, at 14°"]
}

test "a logbook that can't be read has no file to save, until it's played afresh" {
  tab = open_shelf([("Ann", with_trials(16)), ("Ben", with_trials(32))], open: 1)
  saved = json.encode(with_trials(32))
  tab.store(:local, key_of(tab, "Ben"), saved[..saved.size - 5])
  tab.reload()
  expect tab.count(role(:alert)) == 1
  list_logbooks(tab)
  expect listed(tab) == ["Ann 16 trials, at 14°", "Ben trials that can't be read"]
  expect tab.is_disabled("Save as a file")

  tab.click("Close")
  guess(tab)
  expect tab.count(role(:alert)) == 0
  list_logbooks(tab)
  expect listed(tab) == ["Ann 16 trials, at 14°", "Ben 0 trials, and 1 of 8 in rehearsal"]
  expect tab.is_enabled("Save as a file")
}

test "playing on from a damaged save keeps a copy of it" {
  tab = open_show(rehearsed())
  tab.store(:local, "logbook", `{"rehearsed":99}`)
  guess(tab)
  expect saved_logbook(tab).rehearsed == 1 and tab.count(role(:alert)) == 0
  expect tab.stored(:local, "logbook.unread") == `{"rehearsed":99}`
}

test "a trial that can't be saved is owned up to, and goes into the next save" {
  tab = open_show(rehearsed())
  tab.set_storage_full(true)
  guess(tab)
  expect tab.has_text(role(:alert), "The latest changes to Player 1 couldn't be saved")
  tab.set_storage_full(false)
  guess(tab)
  expect saved_logbook(tab).attempts.size == 2 and tab.count(role(:alert)) == 0
}

test "trials that couldn't be saved never replace those of another tab" {
  tab = open_show(rehearsed())
  tab.set_storage_full(true)
  guess(tab)
  tab.set_storage_full(false)
  var theirs = rehearsed()
  for _ in 0..5 { play(edit theirs, near_top, :caught) }
  tab.store(:local, "logbook", json.encode(theirs))
  guess(tab)
  expect saved_logbook(tab) == theirs and tab.is_visible("2 of 16 trials")
  expect tab.has_text(role(:alert), "couldn't be saved")
}

test "a change to another logbook leaves a trial alone, as it plays and as it asks" {
  tab = open_shelf([("Ann", rehearsed()), ("Ben", tuned(14))])
  tab.click("Begin")
  for theirs in [seasoned(), Logbook()] {
    tab.store(:local, key_of(tab, "Ben"), json.encode(theirs))
    wait_out_trial()
  }

  answer_blindly(tab)
  expect saved_logbook(tab).attempts.size == 1 and saved_logbook(tab, name: "Ben") == Logbook()
}

test "a frozen tab's trial doesn't bring back a logbook that was deleted, or join another" {
  tab = open_shelf([("Ann", rehearsed()), ("Ben", rehearsed())], open: each(0, 1))
  id = tab.stored(:local, "last-opened") else panic("one is open")
  tab.click("Begin")
  wait_out_trial()
  for key in ["{id}.name", id] { tab.store(:local, key, none, is_heard: false) }
  answer_blindly(tab)
  expect tab.has_text(role(:alert), "was deleted in another tab")
  expect tab.is_visible("0 of 16 trials") and not tab.stored_keys(:local).has(id)
}

type Waiting = trials | choice
type Doing = resting | playing | playing_unseen | asking | in_another_logbook

// Leaves a change to Ann waiting, and returns the tab that holds it. Storage then has room again,
// which the page hasn't been told.
fn hold(waiting: Waiting) -> BrowserTab {
  tab = open_shelf([("Ann", tuned(14)), ("Ben", seasoned()), ("Cy", tuned(14))])
  tab.set_frame_rate(10)
  tab.set_storage_full(true)
  match waiting {
    :trials => guess(tab)
    :choice => choose_size(tab, "7°")
  }

  tab.set_storage_full(false)
  tab
}

fn make_room(tab: BrowserTab, by_deleting: Bool) {
  if by_deleting { return delete_logbook(tab, "Ben") }
  open_logbook(tab, "Ben")
  start_over(tab)
}

fn is_saved(tab: BrowserTab, waiting: Waiting) -> Bool {
  saved = saved_logbook(tab)
  if waiting == :trials { saved.attempts.size == 1 } else { saved.tilt() == 7 }
}

test "whatever is waiting is saved as soon as this tab makes room" {
  set_time_limit(120s)
  (waiting, by_deleting) = (each(Waiting.all), each(true, false))
  tab = hold(waiting)
  make_room(tab, by_deleting)
  expect is_saved(tab, waiting) and tab.count(role(:alert)) == 0
}

test "what's waiting is saved when another tab makes room, whatever this one is doing" {
  set_time_limit(120s)
  doing = each(Doing.all)
  waiting = Waiting.all[Int(doing) % 2]
  tab = hold(waiting)
  other = open_other_tab()
  match doing {
    :resting => {}
    :in_another_logbook => open_logbook(tab, "Cy")
    :playing | :playing_unseen | :asking => tab.press("n")
  }

  if doing == :asking { wait_out_trial() }
  if doing == :playing_unseen { tab.hide() }
  make_room(other, doing is :resting | :playing | :playing_unseen)
  wait_out_trial()
  expect is_saved(tab, waiting) and tab.count(role(:alert)) == 0

  if doing is :playing | :asking {
    before = saved_logbook(tab).attempts.size
    answer_blindly(tab)
    expect saved_logbook(tab).attempts.size == before + 1
  }
}

test "making room never replaces another tab's change, and the warning gives the true reason" {
  set_time_limit(120s)
  (waiting, is_heard) = (each(Waiting.all), each(true, false))
  tab = hold(waiting)
  keeping = "Save as a file keeps these trials"
  expect tab.texts(role(:alert)) == [
    "The latest changes to Ann couldn't be saved, and will be lost when this page closes. Storage may be full. {keeping}.",
  ]

  tab.store(:local, "logbook", json.encode(seasoned()), is_heard: is_heard)
  make_room(tab, false)
  expect saved_logbook(tab) == seasoned()
  expect tab.texts(role(:alert)) == [
    "Another tab has changed Ann, so this tab's latest changes couldn't be saved, and will be lost when this page closes. {keeping}, once Ann is open.",
  ]
}

test "trials that waited are given up only for a save that has them too, or for a wipe" {
  set_time_limit(120s)
  tab = hold(:trials)
  make_room(tab, true)
  var (played_on, rival) = (saved_logbook(tab), tuned(14))
  for _ in 0..2 {
    play(edit played_on, near_top, :caught)
    play(edit rival, near_top, :caught)
  }

  (theirs, progress, warnings) = each(
    (played_on, "3 of 16 trials", 0),
    (Logbook(), "0 of 8 trials", 0),
    (rival, "1 of 16 trials", 1),
  )
  tab.store(:local, "logbook", json.encode(theirs))
  wait(100ms)
  expect tab.is_visible(progress)
    and tab.count(role(:alert)) == warnings
    and saved_logbook(tab) == theirs
}
