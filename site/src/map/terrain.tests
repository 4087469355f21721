import ../rules/samples { Few, ending_in, far_left, near_top, reaching, tallying, trial_at }
import ../rules/spot { spots }
import ../rules/survey { Scope }
import ../rules/trial { Attempt, Outcome }

fn survey_of(attempts: [Attempt]) -> Survey { Survey.of(attempts, Scope { trick: :one_card }) }

test "no trials, no terrain" {
  expect terrain(survey_of([])).is_empty() and percent_in_reach([]) is none
}

test "a region stays inside its own wedge" {
  [region] = terrain(survey_of([ending_in(:caught, trial_at(far_left))])) else panic("one region")
  for triangle in region.triangles {
    for corner in [triangle.a, triangle.b, triangle.c] {
      expect 0.714 < corner.point.length() < 0.946 and corner.height == 1.0
      expect corner.point.y.abs() < -corner.point.x * 0.415  // That's tan(22.5°).
    }
  }
}

test "every region fills its own wedge, and no more" {
  spot = each(spots)
  regions = terrain(survey_of([ending_in(:caught, trial_at(spot))]))
  outward = spot.position() * (1.0 / spot.ring.radius)
  for triangle in regions[0].triangles {
    for corner in [triangle.a, triangle.b, triangle.c] {
      expect (corner.point.length() - spot.ring.radius).abs() < 0.1151
      expect corner.point.dot(outward) > corner.point.length() * 0.9238  // That's cos(22.5°).
    }
  }

  expect area_above(regions, 0.0).is_near(tau * spot.ring.radius * 0.23 / 8.0, 0.0002)
}

test "the blend never goes beyond the rates that were found" (played: List<(Spot, Outcome)>) {
  survey = survey_of(played.map(((spot, outcome)) => ending_in(outcome, trial_at(spot))))
  rates = survey.tallies.values().map(tally => F64(tally.caught) / F64(tally.total())).sorted()
  for region in terrain(survey) {
    for triangle in region.triangles {
      expect rates[0] - 1e-9 <= triangle.a.height <= rates[rates.size - 1] + 1e-9
    }
  }
}

test "catching half is within reach, and any fewer isn't" {
  (caught, missed, reach) = each((1, 1, 100), (50, 51, 0))
  outcomes = List.filled(caught, Outcome.caught) + List.filled(missed, Outcome.missed)
  survey = survey_of(outcomes.map(outcome => ending_in(outcome, trial_at(near_top))))
  expect percent_in_reach(terrain(survey)) == reach
}

test "a spot's height is its own catch rate, when no other is near" {
  attempts =
    [Outcome.caught, :missed, :caught, :caught].map(it => ending_in(it, trial_at(near_top)))
  survey = survey_of(attempts + [ending_in(:missed, trial_at(far_left))])
  expect catch_rate(survey, 0.0, 0.37).is_near(0.75, 0.001)
}

test "a region where the only wobble was missed isn't all within reach" {
  blind = Spot { ring: :middle, direction: :left }
  others = reaching(3).filter(attempt => attempt.trial.spot != blind)
  regions = terrain(survey_of([ending_in(:missed, trial_at(blind))] + others + others))
  expect regions[0].spot == blind and percent_in_reach(regions[..1]) != 100
}

test "a plate that's always caught is within reach, and one that never is isn't" (
  results: [(Few, Few); 24],
) {
  var attempts = List<Attempt>()
  for i, spot in spots { attempts.append(tallying(spot, results[i].0, results[i].1)) }
  survey = survey_of(attempts)
  for spot, tally in survey.tallies {
    height = catch_rate(survey, spot.direction.bearing(), spot.ring.radius)
    if tally.missed == 0 { expect height >= 0.5 }
    if tally.caught == 0 { expect height < 0.5 }
  }
}

test "even with every other region against it, a plate keeps to its own side of the line" {
  (spot, rings) = (each(spots), each(0, 3))
  others = reaching(rings).filter(attempt => attempt.trial.spot != spot)
  own = ending_in(if rings == 0 { :caught } else { :missed }, trial_at(spot))
  height = catch_rate(survey_of(others + [own]), spot.direction.bearing(), spot.ring.radius)
  expect (height >= 0.5) == (rings == 0)
}

test "the blend carries across the top, where the bearing wraps around" {
  top_left = Spot { ring: :inner, direction: :top_left }
  survey =
    survey_of([ending_in(:caught, trial_at(near_top)), ending_in(:missed, trial_at(top_left))])
  expect catch_rate(survey, -direction_gap / 2.0, 0.37).is_near(0.5, 0.001)
}

// The rings are equally wide, so their areas go as their radii: 37, 60 and 83 parts in 180.
test "reach is measured by area" {
  shares = [0, 1, 2, 3].map(rings => percent_in_reach(terrain(survey_of(reaching(rings)))) else -1)
  expect shares == [0, 20, 54, 100]
}
