import ./cards { Trick }
import ./samples { far_left, near_top, play, rehearsed }

// These are 1/12, 1/18, 1/20 and 3/80, which are the variances of the four beta distributions.
expect doubt(Tally {}) == 83_333_333
expect doubt(Tally { caught: 1 }) == 55_555_555
expect doubt(Tally { caught: 1, missed: 1 }) == 50_000_000
expect doubt(Tally { missed: 2 }) == 37_500_000

// A result that goes against the rest reopens the question.
expect doubt(Tally { caught: 10, missed: 1 }) > doubt(Tally { caught: 10 })

fn plan_many(logbook: Logbook, count: Size) -> List<Trial> {
  var rng = random.new(7)
  List.filled_by(count, _ => next_trial(logbook, edit rng))
}

test "a spot with mixed results is tried far more than those that are settled" {
  var logbook = rehearsed()
  play(edit logbook, far_left, :missed)
  play(edit logbook, far_left, :caught)
  while logbook.attempts.size < 128 {
    survey = Survey.of(logbook.attempts, Scope { trick: logbook.trick() })
    settled = spots.filter(spot => spot != far_left).min_by(spot => survey.at(spot).total())
    play(edit logbook, settled else panic("there are spots"), :caught)
  }

  // It's on the shortlist 10 times in 24, so the player can't count on it either.
  expect 200 < plan_many(logbook, 600).count(trial => trial.spot == far_left) < 300
}

test "a first act spreads over sixteen different spots, or very nearly" (seed: u16) {
  var logbook = rehearsed(), rng = random.new(seed)
  for _ in 0..16 {
    play(edit logbook, next_trial(logbook, edit rng).spot, :caught)
  }

  expect Set.of(logbook.attempts.map(attempt => attempt.trial.spot)).size >= 14
}

test "each trick's blanks are its own" {
  var logbook = rehearsed()
  for _ in 0..16 { play(edit logbook, far_left, :caught) }
  for spot in spots[..16] { play(edit logbook, spot, :caught) }

  // The three-card map lacks just the outer ring, and the one-card map lacks nearly everything.
  expect plan_many(logbook, 100).count(trial => trial.spot.ring == :outer) >= 95
}

test "a spot gets the crowding that it hasn't had" (seed: u16) {
  var logbook = rehearsed(), rng = random.new(seed)
  play(edit logbook, near_top, :caught, crowding: :alone)
  play(edit logbook, near_top, :missed, crowding: :packed)
  play(edit logbook, near_top, :wrong_suit, crowding: :flanked)
  expect next_crowding(logbook, near_top, edit rng) == :flanked
}

test "planned trials give every spot each kind of crowding in turn" {
  var logbook = rehearsed(), rng = random.new(each(1, 2))
  for _ in 0..160 {
    trial = next_trial(logbook, edit rng)
    play(edit logbook, trial.spot, :caught, crowding: trial.crowding)
  }

  for trick in Trick.all {
    for spot in spots {
      here = logbook.attempts.filter(it => it.trial.trick == trick and it.trial.spot == spot)
      counts = Crowding.all.map(kind => here.count(it => it.trial.crowding == kind)).sorted()
      expect counts[2] - counts[0] <= 1
    }
  }
}

test "the show varies the spot, the crowding and the hand" {
  trials = plan_many(rehearsed(), 600)
  expect Set.of(trials.map(trial => trial.spot)).size == 24
  expect Set.of(trials.map(trial => trial.crowding)).size == 3
  expect Set.of(trials.map(trial => trial.hand)).size == 36
}

test "the rehearsal keeps to the middle ring" {
  expect plan_many(Logbook(), 50).all(trial => trial.is_rehearsal and trial.spot.ring == :middle)
}
