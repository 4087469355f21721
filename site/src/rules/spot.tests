test "there are 24 different spots" { expect spots.size == 24 and Set.of(spots).size == 24 }

test "a spot is where its name says" {
  spot = Spot { ring: :outer, direction: :top_right }
  expect spot.label() == "Outer ring, top right"
  expect (spot.position() - Point { x: 0.587, y: -0.587 }).length() < 0.001

  left = Spot { ring: :inner, direction: :left }
  expect (left.position() - Point { x: -0.37 }).length() < 0.001
}

test "the rings are evenly spaced" {
  expect (Ring.middle.radius - Ring.inner.radius).is_near(ring_gap, 0.001)
  expect (Ring.outer.radius - Ring.middle.radius).is_near(ring_gap, 0.001)
}
