// Two tabs share one logbook. A tab that's frozen doesn't hear when the other changes it.
import json
import test_tabs { open_tab, wait }
import ./rules/logbook { Logbook }
import ./rules/samples { near_top, play, rehearsed }
import ./testing/player { answer_unseen, wait_out_trial, watch }
import ./testing/saves { open_show, saved_logbook }

with test_tabs

test "when two tabs are both asking, the first answer is kept and the other's trial ends" {
  set_time_limit(120s)
  tab = open_show(rehearsed())
  other = open_tab("/")
  other.set_frame_rate(20)
  for each_tab in [tab, other] { each_tab.click("Begin") }
  wait_out_trial()
  tab.click("Club")
  answer_unseen(other, "Heart")
  wait(100ms)
  expect tab.is_visible("Begin") and tab.is_visible("1 of 16 trials")

  _ = watch(tab, "Begin")
  answer_unseen(tab, "Spade")
  expect saved_logbook(other).attempts.map(attempt => attempt.suit) == [:heart, :spade]
}

test "a frozen tab's trial joins the other tab's, unless the act has changed meanwhile" {
  (elsewhere, in_all) = each((15, 16), (16, 16))
  tab = open_show(rehearsed())
  _ = watch(tab, "Begin")

  var theirs = rehearsed()
  for _ in 0..elsewhere { play(edit theirs, near_top, :caught) }
  tab.store(:local, "logbook", json.encode(theirs), is_heard: false)
  answer_unseen(tab, "Club")
  kept = saved_logbook(tab).attempts
  expect kept.size == in_all and kept[..elsewhere] == theirs.attempts
}

test "a frozen tab's trial doesn't bring back maps that were wiped" {
  var theirs = rehearsed()
  play(edit theirs, near_top, :caught)
  tab = open_show(theirs)
  _ = watch(tab, "Begin")
  tab.store(:local, "logbook", json.encode(Logbook()), is_heard: false)
  answer_unseen(tab, "Club")
  expect saved_logbook(tab) == Logbook()
}
