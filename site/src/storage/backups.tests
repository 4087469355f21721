// A browser that's killed comes back with local storage as it was at some earlier time.
import random
import test_tabs { BrowserTab, css, role }
import ../rules/logbook { Logbook }
import ../rules/samples { six_acts }
import ../testing/controls {
  add_logbook, begin_renaming, give_name, list_logbooks, listed, open_name, start_over,
}
import ../testing/player { guess }
import ../testing/saves { all_saved, open_shelf, open_show, saved_logbook }

with test_tabs

fn crash(tab: BrowserTab, on_disk: [(Text, Text?)]) {
  for key in tab.stored_keys(:local) { tab.store(:local, key, none, is_heard: false) }
  for (key, text) in on_disk { tab.store(:local, key, text, is_heard: false) }
  tab.reload()
}

// What the page lists, and each logbook as it's saved.
fn shelf_of(tab: BrowserTab) -> (List<Text>, List<Logbook>) {
  list_logbooks(tab)
  (entries, names) = (listed(tab), tab.texts(css(".entry b")))
  tab.click("Close")
  (
    entries,
    names.map(name => saved_logbook(tab, name: if name == "Player 1" { none } else { name })),
  )
}

type Change = play | add | rename | choose | start_over | delete | open_first

// A choice is refused once the size is locked, and so is deleting the only logbook. So those two
// look before they press.
fn make(tab: BrowserTab, change: Change, new_name: Str) {
  match change {
    :play => guess(tab)
    :add => add_logbook(tab, new_name)
    :rename => {
      begin_renaming(tab, open_name(tab))
      give_name(tab, new_name)
      tab.click("Close")
    }
    :choose => {
      tab.click("Wobble")
      if tab.count(role(:menu)) == 0 {
        tab.press("escape")
      } else {
        tab.click(role(:menuitemradio, "7°"))
      }
    }
    :start_over => {
      guess(tab)
      start_over(tab)
    }
    :delete => {
      list_logbooks(tab)
      tab.click("Delete {open_name(tab)}")
      if tab.count(css("dialog.confirm")) > 0 { tab.click("Delete") }
      tab.click("Close")
    }
    :open_first => {
      list_logbooks(tab)
      tab.click("Open {tab.texts(css(".entry b"))[0]}")
    }
  }
}

test "a crash undoes no change of any kind, however far behind local storage was" {
  set_time_limit(180s)
  var rng = random.new(each(0..3))
  var changes = Change.all.list() + [Change.play, Change.play, Change.add]
  rng.shuffle(edit changes)

  tab = open_show(six_acts(14))
  tab.set_frame_rate(10)
  var earlier = List<List<(Text, Text?)>>()
  for i, change in changes {
    earlier.push(all_saved(tab))
    make(tab, change, "Name {i}")
  }

  last = shelf_of(tab)
  tab.set_frame_rate(2)
  for on_disk in earlier {
    crash(tab, on_disk)
    expect shelf_of(tab) == last and tab.count(role(:alert)) == 0
  }
}

test "a crash doesn't hide the first logbook, if it had no name when another was added" {
  set_time_limit(120s)
  tab = open_show(six_acts(14))
  on_disk = all_saved(tab)
  make(tab, :add, "Ann")
  crash(tab, on_disk)
  list_logbooks(tab)
  expect listed(tab) == ["Player 1 96 trials, at 14°", "Ann 0 trials, and 0 of 8 in rehearsal"]
}

test "trials that there's no room to put back are owned up to, and come back once there is" {
  set_time_limit(120s)
  tab = open_show(six_acts(14))
  on_disk = all_saved(tab)
  guess(tab)
  tab.set_storage_full(true)
  crash(tab, on_disk)
  expect tab.has_text(role(:alert), "make room and reload") and tab.is_visible("0 of 16 trials")
  tab.set_storage_full(false)
  tab.reload()
  expect tab.count(role(:alert)) == 0 and tab.is_visible("1 of 16 trials")
}

test "a backup that's ahead but can't be read is owned up to, and harms nothing" {
  set_time_limit(120s)
  tab = open_show(six_acts(14))
  on_disk = all_saved(tab)
  guess(tab)
  backup = tab.stored_file("backup/logbook") else panic("it's backed up")
  tab.store_file("backup/logbook", backup.body[..100])
  crash(tab, on_disk)
  expect tab.has_text(role(:alert), "couldn't be put back") and all_saved(tab) == on_disk
}

test "a backup that's behind undoes no trial and no deletion, and is renewed" {
  set_time_limit(120s)
  change = each(Change.play, Change.delete)
  tab = open_shelf([("Ann", six_acts(14)), ("Ben", six_acts(14))])
  guess(tab)
  on_disk = all_saved(tab)
  behind = tab.stored_file("backup/logbook") else panic("it's backed up")
  make(tab, change, "")
  last = shelf_of(tab)

  // The tab closes before its last backup is written.
  tab.store_file("backup/logbook", behind.body)
  tab.reload()
  expect shelf_of(tab) == last
  crash(tab, on_disk)
  expect shelf_of(tab) == last
}
