import ../rules/samples { ending_in, far_left, near_top, trial_at }
import ../rules/spot { Spot }
import ../rules/trial { Outcome, Trial }
import ./surveys { survey_of }

expect [percent(1, 3), percent(2, 3), percent(1, 8), percent(0, 5)] == [33, 67, 13, 0]

test "the breakdowns count their own trials" {
  attempts = [
    ending_in(:caught, trial_at(near_top, crowding: :packed)),
    ending_in(:missed, trial_at(far_left, crowding: :packed)),
    ending_in(:missed, trial_at(far_left)),
    ending_in(:wrong_suit, trial_at(far_left)),
    ending_in(:caught, trial_at(far_left, trick: :three_cards)),
  ]

  expect on_ring(survey_of(attempts), :outer) == Tally { missed: 2 }
  expect with_crowding(attempts, :one_card, :packed) == Tally { caught: 1, missed: 1 }
  expect suits_named(attempts, :one_card) == Tally { caught: 3, missed: 1 }
}

// Counts by hand, from the answers alone.
fn tally_of(attempts: [Attempt], is_wanted: fn(Trial) -> Bool) -> Tally {
  counted = attempts.filter(it => it.suit == it.trial.hand.suit and is_wanted(it.trial))
  caught = counted.count(it => it.sighting == :at(it.trial.spot))
  Tally { caught, missed: counted.size - caught }
}

test "the breakdowns agree with a plain count" (played: List<(Spot, Trick, Crowding, Outcome)>) {
  attempts = played.map(((spot, trick, crowding, outcome)) => {
    ending_in(outcome, trial_at(spot, trick: trick, crowding: crowding))
  })

  for trick in Trick.all {
    for ring in Ring.all {
      expect on_ring(Survey.of(attempts, Scope { trick }), ring)
        == tally_of(attempts, it => it.trick == trick and it.spot.ring == ring)
    }

    for crowding in Crowding.all {
      expect with_crowding(attempts, trick, crowding)
        == tally_of(attempts, it => it.trick == trick and it.crowding == crowding)
    }

    suits = suits_named(attempts, trick)
    expect suits.caught == tally_of(attempts, it => it.trick == trick).total()
    expect suits.total() == attempts.count(it => it.trial.trick == trick)
  }
}
