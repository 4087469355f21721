// A survey as a landscape, whose height at each point is the share of wobbles caught near there.
import math { pi, tau }
import ../rules/point { Point }
import ../rules/spot { Spot, direction_gap, ring_gap }
import ../rules/survey { Survey }
import ./contour { Corner, Triangle, area }

// A place is within reach if at least this share of its wobbles are caught.
pub const reach_level = 0.5

// How far a spot's rate is felt, as a share of the way to the next spot. Much more, and its
// neighbors together would outweigh it at its own plate.
const blur = 0.55

// A region is cut into this many cells, going outward and going around.
const rows = 6
const columns = 12

// The part of the floor that's nearest to one spot. It's a wedge of that spot's ring.
pub data Region { spot: Spot, triangles: List<Triangle> }

// Neighboring regions blend into each other, but a region with no trials of its own is left out.
pub fn terrain(survey: Survey) -> List<Region> {
  claim every region in result { survey.has_tested(region.spot) }
  claim result.map(region => region.spot) == survey.tallies.keys()

  survey.tallies.keys().map(spot => Region { spot, triangles: mesh(survey, spot) })
}

fn mesh(survey: Survey, spot: Spot) -> List<Triangle> {
  grid = List.filled_by(rows + 1, row => {
    radius = spot.ring.radius + (F64(row) / F64(rows) - 0.5) * ring_gap
    List.filled_by(columns + 1, column => {
      bearing = spot.direction.bearing() + (F64(column) / F64(columns) - 0.5) * direction_gap
      Corner { point: Point.polar(bearing, radius), height: catch_rate(survey, bearing, radius) }
    })
  })

  var triangles = List<Triangle>()
  for row in 0..rows {
    (near, far) = (grid[row], grid[row + 1])
    for column in 0..columns {
      triangles.push(Triangle { a: near[column], b: far[column], c: far[column + 1] })
      triangles.push(Triangle { a: near[column], b: far[column + 1], c: near[column + 1] })
    }
  }

  triangles
}

// Each region's rate has a say, which fades with its distance in rings and in directions. Having
// more trials gives it no more say, since the planner repeats some regions more than others.
fn catch_rate(survey: Survey, bearing: F64, radius: F64) -> F64 {
  var caught = 0.0, total = 0.0
  for spot, tally in survey.tallies {
    outward = (radius - spot.ring.radius) / ring_gap
    around = ((bearing - spot.direction.bearing() + pi).floor_mod(tau) - pi) / direction_gap
    weight = (-(outward * outward + around * around) / (2.0 * blur * blur)).exp()
    caught += weight * F64(tally.caught) / F64(tally.total())
    total += weight
  }

  caught / total
}

// The share of these regions' floor that's within reach, in percent.
pub fn percent_in_reach(regions: [Region]) -> Int? {
  if regions.is_empty() { return none }
  (100.0 * area_above(regions, reach_level) / area_above(regions, 0.0)).round().to_int()
}

fn area_above(regions: [Region], level: F64) -> F64 {
  math.sum_of(regions, region => math.sum_of(region.triangles, it => area(it.above(level))))
}
