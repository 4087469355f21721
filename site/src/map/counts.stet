// The counts behind the bars and the captions.
import ../rules/cards { Trick }
import ../rules/plate { Crowding }
import ../rules/spot { Ring, spots }
import ../rules/survey { Scope, Survey, Tally }
import ../rules/trial { Attempt }

// This rounds to the nearest whole percent.
pub fn percent(part: Int, whole: Int) -> Int {
  require whole > 0
  claim if part >= 0 { 2 * (result * whole - 100 * part).abs() <= whole }

  (200 * part + whole) / (2 * whole)
}

pub fn overall(survey: Survey) -> Tally { add_up(survey.tallies.values()) }

pub fn on_ring(survey: Survey, ring: Ring) -> Tally {
  add_up(survey.tallies.keys().filter(spot => spot.ring == ring).map(spot => survey.at(spot)))
}

pub fn with_crowding(attempts: [Attempt], trick: Trick, crowding: Crowding) -> Tally {
  overall(Survey.of(attempts, Scope { trick, crowding }))
}

// How the card trick itself went. Here a catch is a suit that was named correctly.
pub fn suits_named(attempts: [Attempt], trick: Trick) -> Tally {
  played = attempts.filter(attempt => attempt.trial.trick == trick)
  wrong = played.count(attempt => attempt.outcome() == :wrong_suit)
  Tally { caught: played.size - wrong, missed: wrong }
}

fn add_up(tallies: [Tally]) -> Tally {
  Tally { caught: tallies.sum(tally => tally.caught), missed: tallies.sum(tally => tally.missed) }
}

pub fn coverage(survey: Survey) -> Text { "{survey.tallies.size} of {spots.size} regions tested" }
