// How two maps measure up, whether they're of two tricks or of two players.
import ../rules/spot { Spot, spots }
import ../rules/survey { Survey, Tally }
import ./terrain { percent_in_reach, terrain }

part evidence

pub const regions_to_compare = 6

// A difference of this many points of reach, or fewer, isn't worth a headline.
const margin = 5

// How many regions a map won, and the percent of the shared floor that's within its reach.
pub data Standing { wins: Int, reach: Int }

pub type Comparison =
  | too_early(shared: Int)
  | measured(shared: Int, first: Standing, second: Standing)

// Only the regions that both maps have are compared, or the one with more inner regions would win.
pub fn compare(first: Survey, second: Survey) -> Comparison {
  spec in_both = first.tallies.keys().count(spot => second.has_tested(spot))
  claim if result is :too_early(count) { count == in_both }
  claim if result is :measured(count, _, _) { count == in_both and count >= 6 }

  // Each map is credited with its own reach, and its own wins.
  spec first_reach = percent_in_reach(terrain(first.shared_with(second)))
  spec second_reach = percent_in_reach(terrain(second.shared_with(first)))
  claim if result is :measured(_, one, other) {
    first_reach == one.reach
      and second_reach == other.reach
      and one.wins == wins(first, second)
      and other.wins == wins(second, first)
  }

  claim if result is :too_early(_) { in_both < 6 or first_reach is none or second_reach is none }

  // A region that only one map has tested isn't measured, and isn't blended into one that is.
  claim before terrain(measured) {
    every spot: Spot {
      measured.has_tested(spot) == (first.has_tested(spot) and second.has_tested(spot))
    }
  }

  first_regions = terrain(first.shared_with(second))
  second_regions = terrain(second.shared_with(first))
  shared = first_regions.size
  match (percent_in_reach(first_regions), percent_in_reach(second_regions)) {
    (some(a), some(b)) if shared >= regions_to_compare => :measured(
      shared,
      Standing { wins: regions_won(first, second), reach: a },
      Standing { wins: regions_won(second, first), reach: b },
    )
    else => :too_early(shared)
  }
}

// The regions where `one` caught the higher share of wobbles, which is to say at better odds. An
// untested region makes both sides 0, so nobody wins it.
fn regions_won(one: Survey, other: Survey) -> Int {
  claim result == wins(one, other)

  spots.count(spot => {
    (own, rival) = (one.at(spot), other.at(spot))
    Int(own.caught) * rival.missed > Int(rival.caught) * own.missed
  })
}

pub type Winner = first | second | neither

pub fn judge(first: Standing, second: Standing) -> Winner {
  if first.outreaches(second) { return :first }
  if second.outreaches(first) { :second } else { :neither }
}

// If each win were a coin toss, the gap would reach twice the square root of their number only
// about one time in twenty.
fn Standing.outreaches(self, other: Standing) -> Bool {
  gap = @wins - other.wins
  has_lead = gap > 0 and gap * gap >= 4 * (@wins + other.wins)
  has_lead and @reach - other.reach > margin
}
