import random
import ../rules/planner { next_trial }
import ../rules/samples { Few, ending_in, reaching, rehearsed, tallying, trial_at }
import ../rules/trial { Attempt, Outcome }
import ./surveys { everywhere, survey }

// One trial in each of the first six regions, of which the first few are caught.
fn six_catching(caught: Int) -> List<Attempt> {
  List.filled_by(6, i => ending_in(if i < caught { :caught } else { :missed }, trial_at(spots[i])))
}

// One trial in every region, which is caught unless it's in one of these.
fn missing(missed: [Spot]) -> Survey {
  survey(
    spots.map(spot => ending_in(if missed.has(spot) { :missed } else { :caught }, trial_at(spot)))
  )
}

const shrinks = "The hard trick shrinks your reach"
const further = "You reach further with the hard trick"
const unclear = "No clear difference in reach so far"

fn gives_areas(summary: Summary, easy: Int, hard: Int) -> Bool {
  summary.detail.contains("covers {easy}% of the floor with one card, and {hard}% with three.")
}

fn gives_wins(summary: Summary, easy: Int, hard: Int) -> Bool {
  summary.detail.contains("did better in {easy} regions with one card, and in {hard} with three.")
}

test "three misses aren't a finding" {
  summary = summarize(survey(six_catching(6)), survey(six_catching(3)))
  expect summary.headline == unclear
  expect summary.detail
    == "In the 6 regions tested with both tricks, your reach covers 100% of the floor with one "
      + "card, and 50% with three. That's a rough sketch, and more acts will firm it up. You did "
      + "better in 3 regions with one card, and in 0 with three. More acts may show a clear "
      + "difference."
}

test "four regions to none are a finding, for either trick" {
  (better, worse) = (survey(six_catching(6)), survey(six_catching(2)))
  summary = summarize(better, worse)
  expect summary.headline == shrinks and gives_areas(summary, 100, 33) and gives_wins(summary, 4, 0)

  swapped = summarize(worse, better)
  expect swapped.headline == further and gives_areas(swapped, 33, 100) and gives_wins(swapped, 0, 4)
  expect not swapped.detail.contains("may show")
}

test "a finding gives both areas and the regions won, and no percent of its own" {
  summary = summarize(survey(reaching(2)), survey(reaching(1)))
  expect summary.headline == shrinks
  expect summary.detail
    == "In the 24 regions tested with both tricks, your reach covers 54% of the floor with one "
      + "card, and 20% with three. That's a rough sketch, and more acts will firm it up. You did "
      + "better in 8 regions with one card, and in 0 with three."
}

test "twelve regions to four are a clear lead, and eleven aren't" {
  easy = missing(spots[..4])
  twelve = summarize(easy, missing(spots[12..]))
  expect twelve.headline == shrinks and gives_wins(twelve, 12, 4)

  eleven = summarize(easy, missing(spots[13..]))
  expect eleven.headline == unclear and gives_wins(eleven, 11, 4)
}

test "equal shares win nothing, however many trials they came from" {
  summary = summarize(everywhere(2, 2), everywhere(1, 1))
  expect summary.headline == unclear and gives_wins(summary, 0, 0)
}

test "shares that round to the same percent still have a winner" {
  expect regions_won(everywhere(50, 49), everywhere(51, 50)) == 24
  expect regions_won(everywhere(51, 50), everywhere(50, 49)) == 0
}

test "a clear lead isn't a finding if the areas are the same" {
  summary = summarize(everywhere(4, 0), everywhere(3, 1))
  expect summary.headline == unclear and gives_areas(summary, 100, 100)
  expect gives_wins(summary, 24, 0)
}

test "a ring that falls to half caught is a finding" {
  outside = spots[8..].flat_map(spot => tallying(spot, 0, 2))
  easy = survey(spots[..8].flat_map(spot => tallying(spot, 2, 0)) + outside)
  hard = survey(spots[..8].flat_map(spot => tallying(spot, 1, 1)) + outside)
  summary = summarize(easy, hard)
  expect summary.headline == shrinks and gives_areas(summary, 20, 0) and gives_wins(summary, 8, 0)
}

test "a headline takes more than five points of difference, either way" {
  (ahead, behind) = (Standing { wins: 8, reach: 56 }, Standing { wins: 0, reach: 50 })
  expect judge(ahead, behind) == :shrinks and judge(behind, ahead) == :further

  barely_ahead = Standing { wins: 8, reach: 55 }
  expect judge(barely_ahead, behind) == :unclear and judge(behind, barely_ahead) == :unclear
}

test "a lead for one trick and more reach for the other are no finding" {
  (leading, wider) = (Standing { wins: 16, reach: 20 }, Standing { wins: 4, reach: 54 })
  expect judge(leading, wider) == :unclear and judge(wider, leading) == :unclear
}

test "a region that only one trick has tested isn't compared" {
  inner_ring = reaching(1)[..8]
  expect compare(survey(reaching(1)), survey(inner_ring)) == :measured(8, 100, 100)
  expect compare(survey(inner_ring[..6]), survey(inner_ring)) == :measured(6, 100, 100)
  expect compare(survey(inner_ring[..6]), survey(inner_ring[1..])) == :too_early(5)
}

test "a region that only one trick has tested can't move the headline" (
  extra: List<(Spot, Outcome)>,
) {
  (easy, hard) = (reaching(2)[..12], reaching(1)[..12])
  unshared = extra
    .filter(((spot, _)) => not spots[..12].has(spot))
    .map(((spot, outcome)) => ending_in(outcome, trial_at(spot)))

  before = compare(survey(easy), survey(hard))
  expect before is :measured(12, 100, _)
  expect compare(survey(easy + unshared), survey(hard)) == before
  expect compare(survey(easy), survey(hard + unshared)) == before
  expect gives_wins(summarize(survey(easy + unshared), survey(hard)), 4, 0)
  expect gives_wins(summarize(survey(easy), survey(hard + unshared)), 4, 0)
}

test "the same results with both tricks are the same reach, wherever the trials were repeated" {
  once = reaching(2)
  (easy, hard) = (once + once[8..16], once + once[16..])
  summary = summarize(survey(easy), survey(hard))
  expect summary.headline == unclear and gives_areas(summary, 54, 54)
}

data Results { caught: Few, missed: Few, repeats: Few, other_repeats: Few, is_better: Bool }

test "a trick that went no worse in any region never has the smaller reach" (
  results: [Results; 24],
) {
  var worse = List<Attempt>(), better = List<Attempt>()
  for i, spot in spots {
    here = results[i]
    (times, other_times) = (here.repeats + 1, here.other_repeats + 1)
    worse.append(tallying(spot, here.caught * times, here.missed * times))
    better.append(tallying(spot, here.caught * other_times, here.missed * other_times))
    if here.is_better { better.append(tallying(spot, 1, 0)) }
  }

  if compare(survey(worse), survey(better)) is :measured(_, easy, hard) { expect easy <= hard }
  if compare(survey(better), survey(worse)) is :measured(_, easy, hard) { expect easy >= hard }
}

test "until six regions are shared, the summary says how many are" {
  summary = summarize(survey(reaching(1)), survey(reaching(1)[..5]))
  expect summary.headline == "Your map is taking shape"
  expect summary.detail
    == "To compare the tricks, 6 regions have to be tested with both. So far you have 5."
}

test "the caution goes once both maps have 48 trials" {
  twice = survey(reaching(2) + reaching(2))
  expect caution(twice, twice) == "" and caution(twice, survey(reaching(2))) != ""

  one_short = survey(reaching(2) + reaching(2)[1..])
  expect caution(twice, one_short) != "" and caution(one_short, twice) != ""
}

test "a long show finds the reach of a made-up player, who also peeks now and then" {
  var logbook = rehearsed(), rng = random.new(3)
  for _ in 0..320 {
    trial = next_trial(logbook, edit rng)
    is_seen = Int(trial.spot.ring) < if trial.trick == :one_card { 2 } else { 1 }
    is_peeking = rng.chance(0.2)
    logbook.record(
      ending_in(if is_peeking { :wrong_suit } else if is_seen { :caught } else { :missed }, trial)
    )
  }

  easy = Survey.of(logbook.attempts, Scope { trick: :one_card })
  hard = Survey.of(logbook.attempts, Scope { trick: :three_cards })

  // The true areas are 53.9% and 20.6%.
  expect compare(easy, hard) == :measured(24, 54, 20)
}
