// Trials and answers for the other tests to build on.
import ./cards { Hand, Trick }
import ./logbook { Logbook }
import ./plate { Crowding }
import ./spot { Spot, spots }
import ./trial { Attempt, Outcome, Tilt, Trial }

pub const near_top = Spot { ring: :inner, direction: :top }
pub const far_left = Spot { ring: :outer, direction: :left }

pub fn trial_at(spot: Spot, trick: Trick = :one_card, crowding: Crowding = :alone) -> Trial {
  hand = Hand { suit: :heart, decoy: :spade, place: :second }
  Trial { spot, crowding, trick, hand, tilt: 12, is_rehearsal: false }
}

// An answer with the wrong suit points to the right plate, so that counting it would show.
pub fn ending_in(outcome: Outcome, trial: Trial) -> Attempt {
  Attempt {
    trial,
    suit: if outcome == :wrong_suit { trial.hand.decoy } else { trial.hand.suit },
    sighting: if outcome == :missed { :unseen } else { :at(trial.spot) },
  }
}

// Records the logbook's next trial, as if it had been at `spot`.
pub fn play(edit logbook: Logbook, spot: Spot, outcome: Outcome, crowding: Crowding = :alone) {
  trial = trial_at(spot, trick: logbook.trick(), crowding: crowding)
  planned = Trial { ..trial, tilt: logbook.tilt(), is_rehearsal: logbook.is_rehearsing() }
  logbook.record(ending_in(outcome, planned))
}

// A logbook that's ready for the first act, with the widest wobble.
pub fn rehearsed() -> Logbook {
  var logbook = Logbook()
  while logbook.is_rehearsing() { play(edit logbook, near_top, :missed) }
  logbook
}

// A logbook that's ready for the first act, with this wobble.
pub fn tuned(tilt: Int) -> Logbook {
  var logbook = Logbook()
  while logbook.is_rehearsing() {
    play(edit logbook, near_top, if logbook.tilt() > tilt { :caught } else { :wrong_suit })
  }

  logbook
}

// A logbook with this many scored trials, at 14°.
pub fn with_trials(count: Int) -> Logbook {
  var logbook = tuned(14)
  for _ in 0..count { play(edit logbook, near_top, :caught) }
  logbook
}

// A blank logbook, with this wobble chosen.
pub fn chosen(tilt: Tilt) -> Logbook {
  var logbook = Logbook()
  _ = logbook.choose_tilt(tilt)
  logbook
}

// A logbook whose next trial has this trick and crowding, wherever it is, since every spot has had
// the other two kinds. Each catch in rehearsal makes its wobble a size smaller.
pub fn due_for(trick: Trick, crowding: Crowding, catches: Int = 0) -> Logbook {
  var logbook = Logbook()
  while logbook.is_rehearsing() {
    play(edit logbook, near_top, if logbook.rehearsed < catches { :caught } else { :wrong_suit })
  }

  others = Crowding.all.filter(other => other != crowding)
  while logbook.attempts.size < 96 {
    done = logbook.attempts.count(attempt => attempt.trial.trick == logbook.trick())
    play(edit logbook, spots[done % 24], :caught, crowding: others[done / 24])
  }

  while logbook.trick() != trick { play(edit logbook, near_top, :wrong_suit) }
  logbook
}

// Six acts, in which every spot is tried twice with each trick. The player catches two rings with
// one card, and one ring with three.
pub fn six_acts(tilt: Int) -> Logbook {
  var logbook = tuned(tilt)
  while logbook.attempts.size < 96 {
    trick = logbook.trick()
    spot = spots[logbook.attempts.count(attempt => attempt.trial.trick == trick) % 24]
    rings = if trick == :one_card { 2 } else { 1 }
    play(edit logbook, spot, if Int(spot.ring) < rings { :caught } else { :missed })
  }

  logbook
}

// One trial at every spot, by someone who catches the plates on just the first few rings.
pub fn reaching(rings: Int, trick: Trick = :one_card) -> List<Attempt> {
  spots.map(spot => {
    ending_in(if Int(spot.ring) < rings { :caught } else { :missed }, trial_at(spot, trick: trick))
  })
}

pub type Few = Int where 0 <= it <= 4

pub fn tallying(spot: Spot, caught: Size, missed: Size) -> List<Attempt> {
  outcomes = List.filled(caught, Outcome.caught) + List.filled(missed, Outcome.missed)
  outcomes.map(outcome => ending_in(outcome, trial_at(spot)))
}

// Eight acts, in which every spot is tried with each trick, first alone and then packed. Alone, the
// player catches two rings with one card and one ring with three. Packed, it's a ring fewer.
// The last sixteen trials with each trick have the wrong suit.
pub fn seasoned() -> Logbook {
  var logbook = rehearsed()
  while logbook.attempts.size < 128 {
    trick = logbook.trick()
    done = logbook.attempts.count(attempt => attempt.trial.trick == trick)
    spot = spots[done % 24]
    crowding = if done < 24 { Crowding.alone } else { Crowding.packed }
    rings = (if trick == :one_card { 2 } else { 1 }) - done / 24
    outcome = if Int(spot.ring) < rings { Outcome.caught } else { Outcome.missed }
    play(edit logbook, spot, if done < 48 { outcome } else { :wrong_suit }, crowding: crowding)
  }

  logbook
}

// Two acts, in which the first six spots are tried with each trick, first alone and then packed.
// Alone, one card catches all six and three cards catch two. Packed, it's the other way around.
// The last four trials with each trick have the wrong suit.
pub fn at_odds() -> Logbook {
  var logbook = rehearsed()
  for trick in Trick.all {
    for crowding in [Crowding.alone, Crowding.packed] {
      catches = if (trick == :one_card) == (crowding == :alone) { 6 } else { 2 }
      for i, spot in spots[..6] {
        play(edit logbook, spot, if i < catches { :caught } else { :missed }, crowding: crowding)
      }
    }

    for _ in 0..4 { play(edit logbook, near_top, :wrong_suit) }
  }

  logbook
}

// With one card, Ann has caught the first six regions and missed the other eighteen. Her other
// trials have the wrong suit.
pub fn ann() -> Logbook {
  var logbook = tuned(14)
  for i, spot in spots {
    while logbook.trick() != :one_card { play(edit logbook, near_top, :wrong_suit) }
    play(edit logbook, spot, if i < 6 { :caught } else { :missed })
  }

  logbook
}

// Ben has tested only the first six regions, and caught the first few.
pub fn ben(catches: Int, tilt: Int = 14) -> Logbook {
  var logbook = tuned(tilt)
  for i, spot in spots[..6] {
    play(edit logbook, spot, if i < catches { :caught } else { :missed })
  }

  logbook
}
