// Opens the page on logbooks that are already saved, and reads back what it saves.
import json
import test_tabs { BrowserTab, open_blank_tab, open_tab }
import ../rules/logbook { Logbook }

fn open_with(saved: [(Text, Text)]) -> BrowserTab {
  tab = open_blank_tab()
  for (key, text) in saved { tab.store(:local, key, text) }
  tab.visit("/")
  tab.set_frame_rate(20)
  tab
}

// Opens a browser that has just this logbook, which has never been named.
pub fn open_show(logbook: Logbook) -> BrowserTab { open_with([("logbook", json.encode(logbook))]) }

// Opens a browser that has these logbooks, with the one at `open` as the last that was opened.
pub fn open_shelf(books: [(Str, Logbook)], open: Int = 0) -> BrowserTab {
  var saved = List<(Text, Text)>()
  for i, (name, logbook) in books {
    id = if i == 0 { "logbook" } else { "logbook/{i.zero_pad(9)}-test" }
    saved.push((id, json.encode(logbook)))
    saved.push(("{id}.name", name))
    if i == open { saved.push(("last-opened", id)) }
  }

  open_with(saved)
}

pub fn open_other_tab() -> BrowserTab {
  other = open_tab("/")
  other.set_frame_rate(10)
  other
}

pub fn key_of(tab: BrowserTab, name: Str) -> Text {
  name_key = tab.stored_keys(:local).first_where(key => tab.stored(:local, key) == name)
  (name_key else panic("no logbook is called {name}")).replace(".name", "")
}

pub fn saved_logbook(tab: BrowserTab, name: Str? = none) -> Logbook {
  key = if name is some(wanted) { key_of(tab, wanted) } else { "logbook" }
  json.try_decode<Logbook>(tab.stored(:local, key) else "") else panic("no logbook is saved")
}

pub fn all_saved(tab: BrowserTab) -> List<(Text, Text?)> {
  tab.stored_keys(:local).map(key => (key, tab.stored(:local, key)))
}
