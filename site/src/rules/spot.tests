test "there are 24 different spots" { expect spots.size == 24 and Set.of(spots).size == 24 }

test "a spot is where its name says" {
  spot = Spot { ring: :outer, direction: :top_right }
  expect spot.label() == "Outer ring, top right"
  expect (spot.position() - Point { x: 0.587, y: -0.587 }).length() < 0.001

  left = Spot { ring: :inner, direction: :left }
  expect (left.position() - Point { x: -0.37 }).length() < 0.001
}

test "the rings are evenly spaced" {
  expect (Ring.middle.radius - Ring.inner.radius).is_near(ring_gap, 0.001)
  expect (Ring.outer.radius - Ring.middle.radius).is_near(ring_gap, 0.001)
}

const arrows = [Point { x: 1.0 }, Point { x: -1.0 }, Point { y: 1.0 }, Point { y: -1.0 }]

test "the arrow keys reach every spot from center stage, in four presses at most" {
  var reached = List<Spot>(), places: List<Point> = [Point {}]
  for _ in 0..4 {
    found = places.flat_map(place => arrows.filter_map(arrow => spot_toward(place, arrow)))
    places = found.map(spot => spot.position())
    reached.extend(found)
  }

  expect Set.of(reached).size == 24
}

test "an arrow goes straight out to the edge, and stops there" {
  up = Point { y: -1.0 }
  expect spot_toward(Point {}, up) == Spot { ring: :inner, direction: :top }
  expect spot_toward(Point { y: -0.37 }, up) == Spot { ring: :middle, direction: :top }
  expect spot_toward(Point { y: -0.83 }, up) is none
}
