import ../rules/samples { ending_in, reaching, tallying, trial_at }
import ../rules/spot { Spot, spots }
import ../rules/trial { Attempt, Outcome }
import ./surveys { everywhere, survey_of }

// One trial in each of the first six regions, of which the first few are caught.
fn six_catching(caught: Int) -> List<Attempt> {
  List.filled_by(6, i => ending_in(if i < caught { :caught } else { :missed }, trial_at(spots[i])))
}

// One trial in every region, which is caught unless it's in one of these.
fn missing(missed: [Spot]) -> Survey {
  survey_of(
    spots.map(spot => ending_in(if missed.has(spot) { :missed } else { :caught }, trial_at(spot)))
  )
}

const shrinks = "The hard trick shrinks your reach"
const further = "You reach further with the hard trick"
const unclear = "No clear difference in reach so far"

fn gives_areas(summary: Summary, easy: Int, hard: Int) -> Bool {
  summary.detail.contains("covers {easy}% of the floor with one card, and {hard}% with three.")
}

fn gives_wins(summary: Summary, easy: Int, hard: Int) -> Bool {
  summary.detail.contains("did better in {easy} regions with one card, and in {hard} with three.")
}

test "three misses aren't a finding" {
  summary = summarize(survey_of(six_catching(6)), survey_of(six_catching(3)))
  expect summary.headline == unclear
  expect summary.detail
    == "In the 6 regions tested with both tricks, your reach covers 100% of the floor with one "
      + "card, and 50% with three. That's a rough sketch, and more acts will firm it up. You did "
      + "better in 3 regions with one card, and in 0 with three. More acts may show a clear "
      + "difference."
}

test "four regions to none are a finding, for either trick" {
  (better, worse) = (survey_of(six_catching(6)), survey_of(six_catching(2)))
  summary = summarize(better, worse)
  expect summary.headline == shrinks and gives_areas(summary, 100, 33) and gives_wins(summary, 4, 0)

  swapped = summarize(worse, better)
  expect swapped.headline == further and gives_areas(swapped, 33, 100) and gives_wins(swapped, 0, 4)
  expect not swapped.detail.contains("may show")
}

test "a finding gives both areas and the regions won, and no percent of its own" {
  summary = summarize(survey_of(reaching(2)), survey_of(reaching(1)))
  expect summary.headline == shrinks
  expect summary.detail
    == "In the 24 regions tested with both tricks, your reach covers 54% of the floor with one "
      + "card, and 20% with three. That's a rough sketch, and more acts will firm it up. You did "
      + "better in 8 regions with one card, and in 0 with three."
}

test "twelve regions to four are a clear lead, and eleven aren't" {
  easy = missing(spots[..4])
  twelve = summarize(easy, missing(spots[12..]))
  expect twelve.headline == shrinks and gives_wins(twelve, 12, 4)

  eleven = summarize(easy, missing(spots[13..]))
  expect eleven.headline == unclear and gives_wins(eleven, 11, 4)
}

test "equal shares win nothing, however many trials they came from" {
  summary = summarize(everywhere(2, 2), everywhere(1, 1))
  expect summary.headline == unclear and gives_wins(summary, 0, 0)
}

test "a clear lead isn't a finding if the areas are the same" {
  summary = summarize(everywhere(4, 0), everywhere(3, 1))
  expect summary.headline == unclear and gives_areas(summary, 100, 100)
  expect gives_wins(summary, 24, 0)
}

test "a ring that falls to half caught is a finding" {
  outside = spots[8..].flat_map(spot => tallying(spot, 0, 2))
  easy = survey_of(spots[..8].flat_map(spot => tallying(spot, 2, 0)) + outside)
  hard = survey_of(spots[..8].flat_map(spot => tallying(spot, 1, 1)) + outside)
  summary = summarize(easy, hard)
  expect summary.headline == shrinks and gives_areas(summary, 20, 0) and gives_wins(summary, 8, 0)
}

test "a region that only one trick has tested can't move the headline" (
  extra: List<(Spot, Outcome)>,
) {
  (easy, hard) = (reaching(2)[..12], reaching(1)[..12])
  unshared = extra
    .filter(((spot, _)) => not spots[..12].has(spot))
    .map(((spot, outcome)) => ending_in(outcome, trial_at(spot)))

  before = compare(survey_of(easy), survey_of(hard))
  expect before is :measured(12, one_card, _) and one_card.reach == 100
  expect compare(survey_of(easy + unshared), survey_of(hard)) == before
  expect compare(survey_of(easy), survey_of(hard + unshared)) == before
  expect gives_wins(summarize(survey_of(easy + unshared), survey_of(hard)), 4, 0)
  expect gives_wins(summarize(survey_of(easy), survey_of(hard + unshared)), 4, 0)
}

test "the same results with both tricks are the same reach, wherever the trials were repeated" {
  once = reaching(2)
  (easy, hard) = (once + once[8..16], once + once[16..])
  summary = summarize(survey_of(easy), survey_of(hard))
  expect summary.headline == unclear and gives_areas(summary, 54, 54)
}

test "until six regions are shared, the summary says how many are" {
  summary = summarize(survey_of(reaching(1)), survey_of(reaching(1)[..5]))
  expect summary.headline == "Your map is taking shape"
  expect summary.detail
    == "To compare the tricks, 6 regions have to be tested with both. So far you have 5."
}

test "the caution goes once both maps have 48 trials" {
  twice = survey_of(reaching(2) + reaching(2))
  expect caution(twice, twice) == "" and caution(twice, survey_of(reaching(2))) != ""

  one_short = survey_of(reaching(2) + reaching(2)[1..])
  expect caution(twice, one_short) != "" and caution(one_short, twice) != ""
}
