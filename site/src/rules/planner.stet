// Chooses the next trial, favoring the spots that the map is least sure of.
import random { Rng }
import ./cards { Hand, Place, Suit }
import ./logbook { Logbook }
import ./plate { Crowding }
import ./spot { Spot, spots }
import ./survey { Scope, Survey, Tally }
import ./trial { Trial }

part doubts

// If the least certain of all the spots always came next, the player could read it off the map.
// So it's the least certain of a few that are drawn by lot.
const shortlist_size = 10

const untested_doubt = 1_000_000_000 / 12

// How unsure a spot's catch rate is. This is the rate's variance in billionths, if every rate was
// equally likely before any trials.
pub fn doubt(tally: Tally) -> Int {
  claim if tally.total() == 0 { result == untested_doubt } else { result < untested_doubt }

  spread = (tally.caught + 1) * (tally.missed + 1)
  trials = tally.total()
  1_000_000_000 * spread / ((trials + 2) * (trials + 2) * (trials + 3))
}

pub fn least_certain(survey: Survey, shortlist: [Spot]) -> Spot {
  require not shortlist.is_empty()
  claim shortlist.has(result)
  claim every spot in shortlist { doubt(survey.at(spot)) <= doubt(survey.at(result)) }

  // A trial is never spent on a tested spot while a blank one is on the shortlist.
  claim if shortlist.any(spot => not survey.has_tested(spot)) { not survey.has_tested(result) }

  shortlist.max_by(spot => doubt(survey.at(spot))) else panic("the shortlist isn't empty")
}

pub fn next_trial(logbook: Logbook, edit rng: Rng) -> Trial {
  claim logbook.is_due(result)
  claim if logbook.fixed_tilt() is some(shown) { result.tilt == shown }
  claim if result.is_rehearsal { result.spot.ring == :middle }

  // After the rehearsal, it's the least certain of ten spots that are drawn by lot from all 24.
  spec survey = Survey.of(logbook.attempts, Scope { trick: result.trick })
  claim if not result.is_rehearsal {
    any Rng.sample<Spot>(_, from, count) returned shortlist {
      from == spots
        and count == 10
        and shortlist.has(result.spot)
        and every spot in shortlist { doubt(survey.at(spot)) <= doubt(survey.at(result.spot)) }
    }
  }

  // However the lots fall, no trial is spent on a tested spot until ten have been tested.
  claim if not result.is_rehearsal and survey.tallies.size < 10 {
    not survey.has_tested(result.spot)
  }

  is_rehearsal = logbook.is_rehearsing()
  spot = if is_rehearsal { rehearsal_spot(edit rng) } else { next_spot(logbook, edit rng) }
  crowding = if is_rehearsal { Crowding.flanked } else { next_crowding(logbook, spot, edit rng) }
  hand = deal(edit rng)
  Trial { spot, crowding, trick: logbook.trick(), hand, tilt: logbook.tilt(), is_rehearsal }
}

// The wobble is tuned on the middle ring, which leaves room to do better inside and worse outside.
fn rehearsal_spot(edit rng: Rng) -> Spot {
  pick(spots.filter(spot => spot.ring == :middle), edit rng)
}

fn next_spot(logbook: Logbook, edit rng: Rng) -> Spot {
  survey = Survey.of(logbook.attempts, Scope { trick: logbook.trick() })
  shortlist = rng.sample(spots, shortlist_size)
  proof has_a_blank(survey, shortlist)
  least_certain(survey, shortlist)
}

// A spot gets each kind of crowding in turn, so that no spot looks worse for having had bad luck.
fn next_crowding(logbook: Logbook, spot: Spot, edit rng: Rng) -> Crowding {
  spec trick = logbook.trick()
  claim every other in Crowding.all {
    Survey.of(logbook.attempts, Scope { trick, crowding: result }).at(spot).total()
      <= Survey.of(logbook.attempts, Scope { trick, crowding: other }).at(spot).total()
  }

  rng.sample(Crowding.all, Crowding.all.size).min_by(crowding => {
    Survey.of(logbook.attempts, Scope { trick: logbook.trick(), crowding }).at(spot).total()
  }) else panic("there are three kinds of crowding")
}

fn deal(edit rng: Rng) -> Hand {
  suits = rng.sample(Suit.all, 2)
  Hand { suit: suits[0], decoy: suits[1], place: pick(Place.all, edit rng) }
}

fn pick<T: Copy>(choices: [T], edit rng: Rng) -> T { choices[rng.below(choices.size)] }
