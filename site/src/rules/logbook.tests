import ./samples { chosen, ending_in, near_top, play, rehearsed, trial_at, tuned }
import ./trial { Outcome }

fn tilts_after(outcomes: [Outcome]) -> List<Int> {
  var logbook = Logbook()
  outcomes.map(outcome => {
    play(edit logbook, near_top, outcome)
    Int(logbook.tilt())
  })
}

test "in rehearsal, a catch makes the wobble subtler and a miss makes it wider" {
  expect tilts_after([:missed, :caught, :caught, :wrong_suit, :missed]) == [36, 26, 19, 19, 26]
  expect tilts_after(List.filled(8, Outcome.caught)) == [26, 19, 14, 10, 7, 5, 3, 3]
}

test "a borrowed wobble stays fixed, however the rehearsal goes" (outcomes: [Outcome; 9]) {
  var logbook = tuned(14).lend_tilt() else panic("it has rehearsed")
  for outcome in outcomes {
    expect logbook.tilt() == 14 and logbook.attempts.is_empty()
    play(edit logbook, near_top, outcome)
  }

  expect logbook.attempts.map(attempt => Int(attempt.trial.tilt)) == [14]
}

test "a wobble can't be borrowed until its rehearsal is over" {
  var logbook = Logbook()
  for _ in 0..7 { play(edit logbook, near_top, :caught) }
  expect logbook.lend_tilt() is none
}

test "a chosen size holds into Act 1, whenever in the rehearsal it's chosen" (
  outcomes: [Outcome; 9],
  done: Rehearsed,
  step: TiltStep,
) {
  var logbook = Logbook()
  for outcome in outcomes[..done] { play(edit logbook, near_top, outcome) }
  expect (logbook.fixed_tilt() is none) == (done < 8)
  _ = logbook.choose_tilt(tilts[step])
  for outcome in outcomes[done..] {
    expect logbook.fixed_tilt() == tilts[step] and logbook.attempts.is_empty()
    expect json.try_decode<Logbook>(json.encode(logbook)) == logbook
    play(edit logbook, near_top, outcome)
  }

  expect logbook.attempts.map(attempt => attempt.trial.tilt) == [tilts[step]]
}

test "a choice replaces a borrowed wobble, unless it's the same size" {
  var logbook = tuned(14).lend_tilt() else panic("it has rehearsed")
  expect not logbook.choose_tilt(14) and logbook.is_borrowed
  expect logbook.choose_tilt(26) and logbook == chosen(26)
}

test "a chosen size is lent like a tuned one, once its rehearsal is over" {
  var logbook = chosen(10)
  for _ in 0..8 {
    expect logbook.lend_tilt() is none
    play(edit logbook, near_top, :caught)
  }

  expect logbook.lend_tilt() == tuned(10).lend_tilt()
}

test "no size can be chosen after a scored trial, however that went" (outcome: Outcome) {
  var logbook = tuned(14)
  play(edit logbook, near_top, outcome)
  before = copy logbook
  for tilt in tilts { expect not logbook.choose_tilt(tilt) and logbook == before }
}

test "a save from before sizes could be chosen goes on tuning, or stays borrowed" {
  saved = `{"rehearsed":3,"tilt_step":3,"is_borrowed":false,"attempts":[]}`
  tuning = json.decode<Logbook>(saved)
  expect tuning.fixed_tilt() is none and tuning.tilt() == 14
  borrowed = json.decode<Logbook>(saved.replace("false", "true"))
  expect borrowed.fixed_tilt() == 14 and borrowed.is_borrowed
}

test "the tricks take turns by act" {
  var logbook = rehearsed(), tricks = List<Text>()
  for _ in 0..6 {
    tricks.push(logbook.trick().label)
    for _ in 0..16 { play(edit logbook, near_top, :caught) }
  }

  expect tricks == ["One card", "Three cards", "Three cards", "One card", "One card", "Three cards"]
}

test "an act holds its own sixteen trials" {
  var logbook = rehearsed()
  for _ in 0..19 { play(edit logbook, near_top, :caught) }
  expect [0, 1, 2].map(act => logbook.attempts_in_act(act).size) == [16, 3, 0]
}

test "a trial from before a fresh start is dropped" {
  var logbook = Logbook()
  logbook.record(ending_in(:caught, trial_at(near_top)))
  expect logbook == Logbook()
}

test "a trial is dropped if just one of its trick, its wobble and its part is out of date" {
  var logbook = rehearsed()
  for _ in 0..16 { play(edit logbook, near_top, :caught) }
  due = Trial { ..trial_at(near_top, trick: :three_cards), tilt: 36 }
  stale = each(
    Trial { ..due, trick: :one_card },
    Trial { ..due, tilt: 26 },
    Trial { ..due, is_rehearsal: true },
  )

  logbook.record(ending_in(:caught, stale))
  expect logbook.attempts.size == 16
  logbook.record(ending_in(:caught, due))
  expect logbook.attempts.size == 17
}

test "a saved logbook reads back, unless its wobbles differ" {
  var logbook = rehearsed()
  play(edit logbook, near_top, :caught)
  saved = json.encode(logbook)
  expect json.try_decode<Logbook>(saved) == logbook
  expect json.try_decode<Logbook>(saved.replace(`"tilt":36`, `"tilt":5`)) is none
}

test "whatever has been played, the save reads back" (outcomes: List<Outcome>, extra: u8) {
  var logbook = Logbook()
  for outcome in outcomes + List.filled(extra, Outcome.missed) {
    play(edit logbook, near_top, outcome)
  }

  expect json.try_decode<Logbook>(json.encode(logbook)) == logbook
}
