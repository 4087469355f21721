import ./samples { ending_in, far_left, near_top, trial_at }
import ./trial { Trial }

const attempts: List<Attempt> = [
  ending_in(:caught, trial_at(near_top)),
  ending_in(:caught, trial_at(near_top, crowding: :packed)),
  ending_in(:missed, trial_at(near_top, crowding: :packed)),
  ending_in(:missed, trial_at(near_top, trick: :three_cards)),
  ending_in(:wrong_suit, trial_at(far_left)),
  ending_in(:caught, Trial { ..trial_at(far_left), is_rehearsal: true }),
]

test "a survey counts only the trials in its scope" {
  expect Survey.of(attempts, Scope { trick: :one_card }).at(near_top)
    == Tally { caught: 2, missed: 1 }
  expect Survey.of(attempts, Scope { trick: :three_cards }).at(near_top) == Tally { missed: 1 }

  packed = Survey.of(attempts, Scope { trick: :one_card, crowding: :packed })
  expect packed.at(near_top) == Tally { caught: 1, missed: 1 }
}

test "a wrong suit and a rehearsal both leave their spot untested" {
  expect not Survey.of(attempts, Scope { trick: :one_card }).has_tested(far_left)
}

test "pointing to the wrong plate is a miss where the wobble was" {
  mistaken = Attempt { trial: trial_at(far_left), suit: :heart, sighting: :at(near_top) }
  survey = Survey.of([mistaken], Scope { trick: :one_card })
  expect survey.at(far_left) == Tally { missed: 1 } and not survey.has_tested(near_top)
}
