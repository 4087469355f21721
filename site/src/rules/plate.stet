// The plates on stage. Each spot has a main plate, and may have neighbors that crowd around it.
import ./point { Point }
import ./spot { Spot, spots }

pub const plate_radius = 0.044

pub table Crowding | label: Str | detail: Str {
  alone            | "Alone"    | "no neighbors"
  flanked          | "Flanked"  | "two neighbors nearby"
  packed           | "Packed"   | "four neighbors, rim to rim"
}

// A neighbor's seat is its distance from the main plate, away from center stage and clockwise.
pub type Seat = main | neighbor(outward: F64, clockwise: F64)

pub data Plate { spot: Spot, seat: Seat }

pub fn Plate.position(self) -> Point {
  :neighbor(outward, clockwise) = @seat else return @spot.position()
  away = Point.polar(@spot.direction.bearing(), 1.0)
  around = Point { x: -away.y, y: away.x }
  @spot.position() + away * outward + around * clockwise
}

// Every spot is crowded alike, so the neighbors give no hint of where the wobble will be.
pub fn plates(crowding: Crowding) -> List<Plate> {
  spots.flat_map(spot => seats(crowding).map(seat => Plate { spot, seat }))
}

table seats(crowding: Crowding) -> List<Seat> {
  :alone   => [:main]
  :flanked => [:main, :neighbor(0.07, 0.105), :neighbor(-0.07, -0.105)]
  :packed  => [
    :main,
    :neighbor(0.066, 0.066),
    :neighbor(0.066, -0.066),
    :neighbor(-0.066, 0.066),
    :neighbor(-0.066, -0.066),
  ]
}
