// The plates on stage. Each spot has a main plate, and may have neighbors that crowd around it.
import ./point { Point }
import ./spot { Spot, spots }

pub const plate_radius = 0.044

pub table Crowding | label: Str | detail: Str {
  alone            | "Alone"    | "no neighbors"
  flanked          | "Flanked"  | "two neighbors nearby"
  packed           | "Packed"   | "four neighbors, rim to rim"
}

// A neighbor's seat is its distance from the main plate, away from center stage and clockwise.
pub type Seat = main | neighbor(outward: F64, clockwise: F64)

pub data Plate { spot: Spot, seat: Seat }

pub fn Plate.is_main_at(self, spot: Spot) -> Bool { @spot == spot and @seat is :main }

pub fn Plate.position(self) -> Point {
  :neighbor(outward, clockwise) = @seat else return @spot.position()
  away = Point.polar(@spot.direction.bearing(), 1.0)
  around = Point { x: -away.y, y: away.x }
  @spot.position() + away * outward + around * clockwise
}

// Every spot is crowded alike, so the neighbors give no hint of where the wobble will be.
pub fn plates(crowding: Crowding) -> List<Plate> {
  claim every spot: Spot { result.count(plate => plate.is_main_at(spot)) == 1 }

  neighbors = spots.flat_map(spot => {
    offsets(crowding)
      .map(((outward, clockwise)) => Plate { spot, seat: :neighbor(outward, clockwise) })
  })

  main_plates + neighbors
}

const main_plates: List<Plate> = spots.map(spot => Plate { spot, seat: :main })

claim every spot: Spot { main_plates.count(plate => plate.is_main_at(spot)) == 1 }

table offsets(crowding: Crowding) -> List<(F64, F64)> {
  :alone   => []
  :flanked => [(0.07, 0.105), (-0.07, -0.105)]
  :packed  => [(0.066, 0.066), (0.066, -0.066), (-0.066, 0.066), (-0.066, -0.066)]
}
