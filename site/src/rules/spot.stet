// The 24 spots where a plate can wobble: three rings, with eight directions in each.
import json { Json }
import math { tau }
import ./point { Point }

pub table Ring | label: Str    | radius: F64 {
  inner        | "Inner ring"  | 0.37
  middle       | "Middle ring" | 0.60
  outer        | "Outer ring"  | 0.83
}

pub table Direction | label: Str {
  top               | "Top"
  top_right         | "Top right"
  right             | "Right"
  bottom_right      | "Bottom right"
  bottom            | "Bottom"
  bottom_left       | "Bottom left"
  left              | "Left"
  top_left          | "Top left"
}

// How far apart neighboring rings are, and neighboring directions.
pub const ring_gap = 0.23
pub const direction_gap = tau / 8.0

pub fn Direction.bearing(self) -> F64 { F64(Int(self)) * direction_gap }

pub data Spot { ring: Ring, direction: Direction }
pub Spot is Json

pub const spots: List<Spot> =
  Ring.all.flat_map(ring => { Direction.all.map(direction => Spot { ring, direction }) })

pub fn Spot.position(self) -> Point { Point.polar(@direction.bearing(), @ring.radius) }

pub fn Spot.label(self) -> Text { "{@ring.label}, {@direction.label.lower_ascii()}" }

// The spot that an arrow key leads to: a near one that lies roughly along `heading`, if any does.
pub fn spot_toward(from: Point, heading: Point) -> Spot? {
  ahead = spots.filter(spot => {
    step = spot.position() - from
    step.dot(heading) > 0.35 * step.length() + 0.001
  })

  ahead.min_by(spot => {
    step = spot.position() - from
    2.0 * step.length() - step.dot(heading)
  })
}
