// Works the page's dialogs and menus, and saves and opens files.
import test_tabs { BrowserTab, css, role, wait }

pub fn open_name(tab: BrowserTab) -> Text { tab.texts(css(".current"))[0] }

pub fn list_logbooks(tab: BrowserTab) { tab.click(css(".current")) }

pub fn listed(tab: BrowserTab) -> List<Text> { tab.texts(css(".entry")) }

pub fn open_logbook(tab: BrowserTab, name: Str) {
  list_logbooks(tab)
  tab.click("Open {name}")
}

pub fn begin_adding(tab: BrowserTab) {
  list_logbooks(tab)
  tab.click("Add a logbook")
}

pub fn give_name(tab: BrowserTab, name: Str) {
  tab.type("Name", name)
  tab.press("enter")
}

pub fn add_logbook(tab: BrowserTab, name: Str) {
  begin_adding(tab)
  give_name(tab, name)
}

pub fn begin_renaming(tab: BrowserTab, name: Str) {
  list_logbooks(tab)
  tab.click("Rename {name}")
}

pub fn delete_logbook(tab: BrowserTab, name: Str) {
  list_logbooks(tab)
  for button in ["Delete {name}", "Delete", "Close"] { tab.click(button) }
}

pub fn start_over(tab: BrowserTab) {
  for button in ["Your map", "Start over", "Wipe the maps"] { tab.click(button) }
}

pub fn choose_size(tab: BrowserTab, size: Str) {
  tab.click("Wobble")
  tab.click(role(:menuitemradio, size))
}

pub fn saved_file(tab: BrowserTab) -> Text {
  list_logbooks(tab)
  tab.click("Save as a file")
  while tab.downloads().is_empty() { wait(100ms) }
  tab.downloads()[0].text()
}

pub fn open_file_of(tab: BrowserTab, contents: [u8]) {
  tab.add_file("sent.json", "application/json", contents)
  tab.type(css("input[type=file]"), "sent.json")
  wait(100ms)
}
