import ./cards { Trick }
import ./samples { chosen, near_top, play, six_acts, tuned }
import ./trial { Outcome, Trial }

test "whatever has been played, its file reads back" (
  is_borrowed: Bool,
  outcomes: List<Outcome>,
  extra: u8,
) {
  var logbook = if is_borrowed {
    tuned(14).lend_tilt() else panic("it has rehearsed")
  } else {
    Logbook()
  }

  for outcome in outcomes + List.filled(extra, Outcome.missed) {
    play(edit logbook, near_top, outcome)
  }

  player = Player { name: `Zoë "🎪" \`, logbook }
  expect from_file(to_file(player)) == player
}

test "a file that has been sent stays readable" {
  file = `{"format":"plates_at_the_edge_logbook","name":"Ann","tilt":14,"is_borrowed":false,"rehearsed":8,"attempts":[]}`
  expect from_file(file) == Player { name: "Ann", logbook: tuned(14) }
}

test "a chosen size goes into the file, and can't be borrowed as well" {
  player = Player { name: "Ben", logbook: chosen(26) }
  file = to_file(player)
  expect from_file(file) == player
  both = file.replace(`"is_borrowed":false`, `"is_borrowed":true`)
  expect from_file(both) fails Refusal.not_a_logbook
}

fn anns_file() -> Text { to_file(Player { name: "Ann", logbook: six_acts(14) }) }

test "what isn't a logbook is refused" {
  file = anns_file()
  for text in [
    "",
    "\{\}",
    "[]",
    file[..file.size / 2],
    json.encode(six_acts(14)),
    file.replace(`"Ann"`, `" "`),
    file.replace(`"tilt":14`, `"tilt":15`),
    file.replace(`"decoy":"spade"`, `"decoy":"heart"`),
  ] {
    expect from_file(text) fails Refusal.not_a_logbook
  }
}

test "one trial that play couldn't have produced spoils the file, wherever it is" {
  at = each(0, 15, 16, 47, 48, 95)
  sent = json.decode<Sent>(anns_file())
  trial = sent.attempts[at].trial
  other_trick = if trial.trick == :one_card { Trick.three_cards } else { Trick.one_card }
  for (changed, refusal) in [
    (Trial { ..trial, tilt: 10 }, Refusal.mixed_tilts),
    (Trial { ..trial, is_rehearsal: true }, Refusal.scored_rehearsal),
    (Trial { ..trial, trick: other_trick }, Refusal.tricks_out_of_order),
  ] {
    var forged = copy sent
    forged.attempts[at].trial = changed
    expect refusal_of(json.encode(forged)) == refusal
  }
}

fn refusal_of(text: Str) -> Refusal? {
  _ = from_file(text) catch refused { return refused }
  none
}

test "scored trials before the rehearsal has ended are refused" {
  expect from_file(anns_file().replace(`"rehearsed":8`, `"rehearsed":7`)) fails Refusal.unrehearsed
}
