// What it takes for one map to reach further, in the README's terms, and what follows.
part of comparison

// The two shares are compared over a common denominator, so neither is rounded.
spec fn has_higher_share(one: Tally, other: Tally) -> Bool {
  one.total() > 0 and other.total() > 0 and one.caught * other.total() > other.caught * one.total()
}

pub spec fn wins(one: Survey, other: Survey) -> Int {
  spots.count(spot => has_higher_share(one.at(spot), other.at(spot)))
}

spec fn has_clear_lead(one: Survey, other: Survey) -> Bool {
  gap = wins(one, other) - wins(other, one)
  gap > 0 and gap * gap >= 4 * (wins(one, other) + wins(other, one))
}

// Each reach is the whole percent that's shown.
pub spec fn reaches_further(one: Survey, other: Survey, reach: Int, other_reach: Int) -> Bool {
  has_clear_lead(one, other) and reach > other_reach + 5
}

pub proof fn comparing_is_mutual(one: Survey, other: Survey) {
  claim if compare(one, other) returns forward {
    if compare(other, one) returns backward {
      match forward {
        :too_early(_) => backward is :too_early(_)
        :measured(shared, first, second) => backward == :measured(shared, second, first)
      }
    }
  }

  overlap_is_mutual(one.tallies.keys(), other.tallies.keys())
  prove one.tallies.keys().count(spot => other.has_tested(spot))
    == other.tallies.keys().count(spot => one.has_tested(spot))
}

// So both orders count as many shared regions, and it's too early for both or for neither.
proof fn overlap_is_mutual(some_spots: [Spot], others: [Spot]) {
  require some_spots.all_distinct(spot => spot), others.all_distinct(spot => spot)
  claim some_spots.count(spot => others.has(spot)) == others.count(spot => some_spots.has(spot))

  if some_spots.size > 0 {
    overlap_is_mutual(some_spots[1..], others)
    if others.find(some_spots[0]) is some(at) {
      count_differs_at(others, at, spot => some_spots.has(spot), spot => some_spots[1..].has(spot))
    }
  }
}
