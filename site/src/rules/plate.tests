test "no plate touches another, or leaves the floor" {
  stage = plates(each(Crowding.all))
  for i, plate in stage {
    expect plate.position().length() + plate_radius < 1.0
    for other in stage[..i] {
      expect (plate.position() - other.position()).length() > 2.0 * plate_radius
    }
  }
}

fn room_around(spot: Spot, crowding: Crowding) -> F64 {
  others = plates(crowding).filter(plate => plate != Plate { spot, seat: :main })
  others.map(plate => (plate.position() - spot.position()).length()).min() else panic("no plates")
}

test "each level of crowding brings the nearest neighbor closer" {
  spot = each(spots)
  expect room_around(spot, :alone) > room_around(spot, :flanked) + 0.03
  expect room_around(spot, :flanked) > room_around(spot, :packed) + 0.03
}

expect Crowding.all.map(crowding => plates(crowding).size) == [24, 72, 120]
