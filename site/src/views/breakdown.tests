import test_tabs { BrowserTab, css }
import ../player { open_show }
import ../rules/samples { rehearsed, seasoned }

with test_tabs

fn counts(tab: BrowserTab, section: Str) -> List<Text> {
  tab.texts(css("section[aria-label='{section}'] .count"))
}

test "the bars count each ring, each crowding and the suits" {
  tab = open_show(seasoned())
  tab.click("Your map")
  expect counts(tab, "By distance")
    == ["16 of 16", "8 of 16", "8 of 16", "0 of 16", "0 of 16", "0 of 16"]
  expect counts(tab, "By crowding")
    == ["16 of 24", "8 of 24", "untested", "untested", "8 of 24", "0 of 24"]
  expect counts(tab, "At center stage") == ["48 of 64", "48 of 64"]

  suits = "section[aria-label='At center stage'] [data-trick=one_card]"
  filled = tab.bounding_box(css("{suits} i")).width / tab.bounding_box(css("{suits} .track")).width
  expect filled.is_near(0.75, 0.01)

  tab.click("Packed")
  expect counts(tab, "By distance") == ["8 of 8", "0 of 8", "0 of 8", "0 of 8", "0 of 8", "0 of 8"]
}

test "the table has a row for every region" {
  tab = open_show(seasoned())
  tab.click("Your map")
  tab.click("Every region, in numbers")
  rows = tab.texts(css("tbody tr"))
  expect rows.size == 24
  expect rows[0] == "Inner ring, top 2 of 2 1 of 2"
    and rows[10] == "Middle ring, right 1 of 2 0 of 2"
}

test "before any trials, everything is untested" {
  tab = open_show(rehearsed())
  tab.click("Your map")
  expect tab.texts(css(".count")) == List.filled(14, "untested")
}
