import random
import ../rules/planner { next_trial }
import ../rules/samples { Few, ending_in, reaching, rehearsed, tallying }
import ../rules/survey { Scope }
import ../rules/trial { Attempt }
import ./surveys { everywhere, survey_of }

// The number of shared regions, and each map's reach in them.
fn areas(comparison: Comparison) -> (Int, Int, Int) {
  :measured(shared, first, second) = comparison else panic("it's too early")
  (shared, first.reach, second.reach)
}

test "shares that round to the same percent still have a winner" {
  expect regions_won(everywhere(50, 49), everywhere(51, 50)) == 24
  expect regions_won(everywhere(51, 50), everywhere(50, 49)) == 0
}

test "a headline takes more than five points of difference, either way" {
  (ahead, behind) = (Standing { wins: 8, reach: 56 }, Standing { wins: 0, reach: 50 })
  expect judge(ahead, behind) == :first and judge(behind, ahead) == :second

  barely_ahead = Standing { wins: 8, reach: 55 }
  expect judge(barely_ahead, behind) == :neither and judge(behind, barely_ahead) == :neither
}

test "a lead for one trick and more reach for the other are no finding" {
  (leading, wider) = (Standing { wins: 16, reach: 20 }, Standing { wins: 4, reach: 54 })
  expect judge(leading, wider) == :neither and judge(wider, leading) == :neither
}

test "a region that only one trick has tested isn't compared" {
  inner_ring = reaching(1)[..8]
  expect areas(compare(survey_of(reaching(1)), survey_of(inner_ring))) == (8, 100, 100)
  expect areas(compare(survey_of(inner_ring[..6]), survey_of(inner_ring))) == (6, 100, 100)
  expect compare(survey_of(inner_ring[..6]), survey_of(inner_ring[1..])) == :too_early(5)
}

data Results { caught: Few, missed: Few, repeats: Few, other_repeats: Few, is_better: Bool }

test "a trick that went no worse in any region never has the smaller reach" (
  results: [Results; 24],
) {
  var worse = List<Attempt>(), better = List<Attempt>()
  for i, spot in spots {
    here = results[i]
    (times, other_times) = (here.repeats + 1, here.other_repeats + 1)
    worse.append(tallying(spot, here.caught * times, here.missed * times))
    better.append(tallying(spot, here.caught * other_times, here.missed * other_times))
    if here.is_better { better.append(tallying(spot, 1, 0)) }
  }

  if compare(survey_of(worse), survey_of(better)) is :measured(_, first, second) {
    expect first.reach <= second.reach
  }

  if compare(survey_of(better), survey_of(worse)) is :measured(_, first, second) {
    expect first.reach >= second.reach
  }
}

test "a long show finds the reach of a made-up player, who also peeks now and then" {
  var logbook = rehearsed(), rng = random.new(3)
  for _ in 0..320 {
    trial = next_trial(logbook, edit rng)
    is_seen = Int(trial.spot.ring) < if trial.trick == :one_card { 2 } else { 1 }
    is_peeking = rng.chance(0.2)
    logbook.record(
      ending_in(if is_peeking { :wrong_suit } else if is_seen { :caught } else { :missed }, trial)
    )
  }

  easy = Survey.of(logbook.attempts, Scope { trick: :one_card })
  hard = Survey.of(logbook.attempts, Scope { trick: :three_cards })

  // The true areas are 53.9% and 20.6%.
  expect areas(compare(easy, hard)) == (24, 54, 20)
}
