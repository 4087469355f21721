import test_tabs { BrowserTab, css, role }
import ../rules/samples { ann, ben, rehearsed, seasoned }
import ../testing/saves { open_shelf, open_show }

with test_tabs

fn counts(tab: BrowserTab, section: Str) -> List<Text> {
  tab.texts(css("section[aria-label='{section}'] .count"))
}

test "the bars count each ring, each crowding and the suits" {
  tab = open_show(seasoned())
  tab.click("Your map")
  expect counts(tab, "By distance")
    == ["16 of 16", "8 of 16", "8 of 16", "0 of 16", "0 of 16", "0 of 16"]
  expect counts(tab, "By crowding")
    == ["16 of 24", "8 of 24", "untested", "untested", "8 of 24", "0 of 24"]
  expect counts(tab, "At center stage") == ["48 of 64", "48 of 64"]

  suits = "section[aria-label='At center stage'] h4 + .bar"
  filled = tab.bounding_box(css("{suits} i")).width / tab.bounding_box(css("{suits} .track")).width
  expect filled.is_near(0.75, 0.01)

  tab.click("Packed")
  expect counts(tab, "By distance") == ["8 of 8", "0 of 8", "0 of 8", "0 of 8", "0 of 8", "0 of 8"]
}

test "the table has a row for every region" {
  tab = open_show(seasoned())
  tab.click("Your map")
  tab.click("Every region, in numbers")
  rows = tab.texts(css("tbody tr"))
  expect rows.size == 24
  expect rows[0] == "Inner ring, top 2 of 2 1 of 2"
    and rows[10] == "Middle ring, right 1 of 2 0 of 2"
}

test "before any trials, everything is untested" {
  tab = open_show(rehearsed())
  tab.click("Your map")
  expect tab.texts(css(".count")) == List.filled(14, "untested")
}

test "in a match, the bars and the table are by name, for the chosen trick" {
  tab = open_shelf([("Ann", ann()), ("Ben", ben(2))])
  tab.click("Your map")
  tab.type("Compare with", "Against Ben")
  expect tab.texts(css(".bar span:first-child"))[..2] == ["Ann", "Ben"]
  expect counts(tab, "By distance")
    == ["6 of 8", "2 of 6", "0 of 8", "untested", "0 of 8", "untested"]
  expect counts(tab, "By crowding")[..3] == ["6 of 24", "2 of 6", "untested"]
  expect counts(tab, "At center stage") == ["24 of 24", "6 of 6"]

  tab.click("Every region, in numbers")
  expect tab.texts(css("thead th")) == ["Region", "Caught by Ann", "Caught by Ben"]
  expect tab.texts(css("tbody tr"))[2] == "Inner ring, right 1 of 1 0 of 1"

  tab.click(role(:button, "Three cards"))
  expect counts(tab, "At center stage") == ["0 of 32", "untested"]
}
