import ../rules/samples { ending_in, far_left, near_top, reaching, trial_at }
import ../rules/survey { Scope }
import ../rules/trial { Attempt, Outcome }

fn survey_of(attempts: [Attempt]) -> Survey { Survey.of(attempts, Scope { trick: :one_card }) }

test "no trials, no terrain" {
  expect terrain(survey_of([])).is_empty() and percent_in_reach([]) is none
}

test "a region stays inside its own wedge" {
  [region] = terrain(survey_of([ending_in(:caught, trial_at(far_left))])) else panic("one region")
  for triangle in region.triangles {
    for corner in [triangle.a, triangle.b, triangle.c] {
      expect 0.714 < corner.point.length() < 0.946 and corner.height == 1.0
      expect corner.point.y.abs() < -corner.point.x * 0.415  // That's tan(22.5°).
    }
  }
}

test "a spot's height is its own catch rate, when no other is near" {
  attempts =
    [Outcome.caught, :missed, :caught, :caught].map(it => ending_in(it, trial_at(near_top)))
  survey = survey_of(attempts + [ending_in(:missed, trial_at(far_left))])
  expect catch_rate(survey, 0.0, 0.37).is_near(0.75, 0.001)
}

test "the blend carries across the top, where the bearing wraps around" {
  top_left = Spot { ring: :inner, direction: :top_left }
  survey =
    survey_of([ending_in(:caught, trial_at(near_top)), ending_in(:missed, trial_at(top_left))])
  expect catch_rate(survey, -direction_gap / 2.0, 0.37).is_near(0.5, 0.001)
}

// The rings are equally wide, so their areas go as their radii: 37, 60 and 83 parts in 180.
test "reach is measured by area" {
  shares = [0, 1, 2, 3].map(rings => percent_in_reach(terrain(survey_of(reaching(rings)))) else -1)
  expect shares == [0, 20, 54, 100]
}
