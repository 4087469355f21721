import test_tabs { BrowserTab, css }
import ../rules/logbook { Logbook }
import ../rules/samples { near_top, play, rehearsed }
import ../rules/spot { Spot }
import ../testing/player { answer_right, answer_wrong_suit, watch }
import ../testing/saves { open_show, saved_logbook }

with test_tabs

fn narration(tab: BrowserTab) -> List<Text> { tab.texts(css(".narration > *")) }

fn place(spot: Spot) -> Text {
  "the " + spot.label().lower_ascii().replace(", ", ", at the ")
}

test "each kind of answer gets its own verdict and pip" {
  tab = open_show(rehearsed())
  caught = watch(tab, "Begin")
  answer_right(tab, caught)
  expect narration(tab)
    == ["Caught it!", "You got the suit, and the wobble on {place(caught.spot())}."]

  missed = watch(tab, "Next")
  tab.click("I didn't see it")
  tab.click(missed.suit().label)
  expect narration(tab)
    == ["Smash!", "You got the suit, but the wobble was on {place(missed.spot())}."]

  peeked = watch(tab, "Next")
  answer_wrong_suit(tab, peeked)
  expect narration(tab) == [
    "Wrong suit",
    "It was the {peeked.suit().name}, and you said {peeked.other_suit().name}. This trial doesn't count.",
  ]

  expect tab.is_visible("3 of 16 trials")
  pips = [1, 2, 3, 4].map(n => tab.attribute(css(".pips i:nth-child({n})"), "data-outcome") else "")
  expect pips == ["caught", "missed", "wrong_suit", ""]
}

test "the rehearsal ends with the tuned wobble, and Act 1 is introduced before it begins" {
  var logbook = Logbook()
  for _ in 0..7 { play(edit logbook, near_top, :missed) }
  tab = open_show(logbook)
  answer_right(tab, watch(tab, "Begin"))
  expect tab.is_visible("Rehearsal") and tab.is_visible("8 of 8 trials")
  expect tab.is_visible("That's the rehearsal. From here on, plates tip by 26°.")
  expect saved_logbook(tab).attempts.is_empty()

  tab.click("Continue")
  expect tab.is_visible("Act 1") and tab.is_visible("0 of 16 trials") and tab.is_visible("Begin")
}

test "a reload keeps the finished trials, and drops one that's half answered" {
  var logbook = rehearsed()
  for _ in 0..18 { play(edit logbook, near_top, :caught) }
  tab = open_show(logbook)
  tab.click(watch(tab, "Begin").suit().label)
  tab.reload()
  expect tab.texts(css("hgroup > *")) == ["Act 2", "Three cards"]
  expect tab.is_visible("2 of 16 trials") and tab.is_visible("Begin")
}

test "the show goes on when nothing can be saved" {
  tab = open_show(rehearsed())
  tab.set_storage_full(true)
  for button in ["Begin", "Next"] { answer_right(tab, watch(tab, button)) }

  expect tab.is_visible("2 of 16 trials")
}

test "a damaged save is owned up to" {
  tab = open_show(rehearsed())
  notice = "Your saved trials couldn't be read, so the show is starting afresh."
  expect not tab.is_visible(notice)
  tab.store(:local, "logbook", `{"rehearsed":99}`)
  tab.reload()
  expect tab.is_visible(notice) and tab.is_visible("0 of 8 trials")
}
