import ../rules/samples { ending_in, far_left, near_top, reaching, trial_at }

fn survey(attempts: [Attempt]) -> Survey { Survey.of(attempts, Scope { trick: :one_card }) }

expect [percent(1, 3), percent(2, 3), percent(1, 8), percent(0, 5)] == [33, 67, 13, 0]

test "the shrinkage is a share of the easy trick's reach" {
  summary = summarize(survey(reaching(2)), survey(reaching(1)))
  expect summary.headline == "The hard trick shrinks your reach by 63%"  // That's 34 parts in 54.
  expect summary.detail
    == "In the 24 regions tested with both tricks, your reach covers 54% of the floor with one "
      + "card, and 20% with three. That's a rough sketch, and more acts will firm it up."
}

test "no shrinkage is reported where there's none" {
  expect headline(20, 54) == "You reach further with the hard trick"
  expect headline(55, 50) == "Your reach is about the same with both tricks"
  expect headline(0, 0) == "Your reach is about the same with both tricks"
  expect headline(50, 0) == "The hard trick shrinks your reach by 100%"
}

test "a region that only one trick has tested isn't compared" {
  inner_ring = reaching(1)[..8]
  expect compare(survey(reaching(1)), survey(inner_ring)) == :measured(8, 100, 100)
  expect compare(survey(inner_ring[..6]), survey(inner_ring)) == :measured(6, 100, 100)
  expect compare(survey(inner_ring[..6]), survey(inner_ring[1..])) == :too_early(5)
}

test "the caution goes once both maps have 48 trials" {
  twice = survey(reaching(2) + reaching(2))
  expect caution(twice, twice) == "" and caution(twice, survey(reaching(2))) != ""
}

test "the breakdowns count their own trials" {
  attempts = [
    ending_in(:caught, trial_at(near_top, crowding: :packed)),
    ending_in(:missed, trial_at(far_left, crowding: :packed)),
    ending_in(:missed, trial_at(far_left)),
    ending_in(:wrong_suit, trial_at(far_left)),
    ending_in(:caught, trial_at(far_left, trick: :three_cards)),
  ]

  expect on_ring(survey(attempts), :outer) == Tally { missed: 2 }
  expect with_crowding(attempts, :one_card, :packed) == Tally { caught: 1, missed: 1 }
  expect suits_named(attempts, :one_card) == Tally { caught: 3, missed: 1 }
}
