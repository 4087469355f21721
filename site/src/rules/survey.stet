// What the trials say about each spot. The maps are drawn from a Survey and from nothing else.
import ./cards { Trick }
import ./plate { Crowding }
import ./spot { Spot }
import ./trial { Attempt }

pub data Tally { caught: Size = 0, missed: Size = 0 }

pub fn Tally.total(self) -> Int { Int(@caught) + @missed }

pub fn Tally.describe(self) -> Text {
  if @total() == 0 { "untested" } else { "{@caught} of {@total()}" }
}

// Which trials a map is about. With no crowding, it's about all three kinds together.
pub data Scope { trick: Trick, crowding: Crowding? = none }

// A spot has an entry only once a trial there has counted.
pub type Survey { pub readonly tallies: Map<Spot, Tally> }
  claim every _, tally in @tallies { tally.total() > 0 }

pub fn Survey.at(self, spot: Spot) -> Tally { @tallies.get(spot) else Tally {} }

pub fn Survey.has_tested(self, spot: Spot) -> Bool {
  claim result == (@at(spot).total() > 0)

  @tallies.has(spot)
}

// The part of this survey that's about spots which the other has tested too.
pub fn Survey.shared_with(self, other: Survey) -> Survey {
  claim every spot: Spot {
    result.has_tested(spot) == (@has_tested(spot) and other.has_tested(spot))
  }

  claim every spot: Spot {
    if other.has_tested(spot) { result.at(spot) == @at(spot) }
  }

  var tallies = copy @tallies
  tallies.retain((spot, _) => other.has_tested(spot))
  Survey { tallies }
}

// The brief's rule, in its own terms.
spec fn counts_toward(attempt: Attempt, scope: Scope, spot: Spot) -> Bool {
  trial = attempt.trial
  attempt.suit == trial.hand.suit
    and not trial.is_rehearsal
    and trial.spot == spot
    and trial.trick == scope.trick
    and (scope.crowding is none or scope.crowding == trial.crowding)
}

pub fn Survey.of(attempts: [Attempt], scope: Scope) -> Survey {
  claim every spot: Spot {
    result.at(spot).caught
      == attempts.count(it => counts_toward(it, scope, spot) and it.sighting == :at(spot))
  }

  claim every spot: Spot {
    result.at(spot).missed
      == attempts.count(it => counts_toward(it, scope, spot) and it.sighting != :at(spot))
  }

  // Staring at the plates gains nothing: someone who never names the suit has a blank map.
  claim every spot: Spot {
    if attempts.all(it => it.suit != it.trial.hand.suit) { not result.has_tested(spot) }
  }

  // A spot where no plate has wobbled stays blank, even if the player pointed to it.
  claim every spot: Spot {
    if attempts.all(it => it.trial.spot != spot) { not result.has_tested(spot) }
  }

  var tallies = Map<Spot, Tally>()
  for attempt in attempts {
    if not scope.covers(attempt) { continue }
    match attempt.outcome() {
      :caught => tallies.get_or_insert(attempt.trial.spot, Tally {}).caught += 1
      :missed => tallies.get_or_insert(attempt.trial.spot, Tally {}).missed += 1
      :wrong_suit => {}
    }
  }

  Survey { tallies }
}

fn Scope.covers(self, attempt: Attempt) -> Bool {
  trial = attempt.trial
  not trial.is_rehearsal
    and trial.trick == @trick
    and (@crowding else trial.crowding) == trial.crowding
}
