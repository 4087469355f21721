// Proofs that `doubt` puts tested spots in the order that a person would call least certain.
part of planner

// A beta distribution's variance is ab / ((a + b)²(a + b + 1)). Here a and b are one more than the
// catches and the misses.
spec fn variance_top(tally: Tally) -> Int { (tally.caught + 1) * (tally.missed + 1) }

spec fn variance_bottom(tally: Tally) -> Int {
  both = tally.caught + 1 + tally.missed + 1
  both * both * (both + 1)
}

// The spot with the greater variance is never taken for the surer of two.
pub proof fn variance_is_doubted(wide: Tally, narrow: Tally) {
  require variance_top(wide) * variance_bottom(narrow)
    >= variance_top(narrow) * variance_bottom(wide)
  claim doubt(wide) >= doubt(narrow)

  rounding_keeps_order(
    variance_top(wide),
    variance_bottom(wide),
    doubt(wide),
    variance_top(narrow),
    variance_bottom(narrow),
    doubt(narrow),
  )
}

pub proof fn doubt_is_the_variance(tally: Tally) {
  claim doubt(tally) * variance_bottom(tally) <= 1_000_000_000 * variance_top(tally)
  claim 1_000_000_000 * variance_top(tally) < (doubt(tally) + 1) * variance_bottom(tally)
}

proof fn rounding_keeps_order(a: Int, b: Int, a_over_b: Int, c: Int, d: Int, c_over_d: Int) {
  require b > 0, d > 0, a * d >= c * b
  require 1_000_000_000 * a < (a_over_b + 1) * b, c_over_d * d <= 1_000_000_000 * c
  claim a_over_b >= c_over_d
}

// Of two spots with as many trials, the one whose results are more evenly split is never the surer.
pub proof fn disagreement_is_doubted(split: Tally, lopsided: Tally) {
  require split.total() == lopsided.total()
  require min(split.caught, split.missed) >= min(lopsided.caught, lopsided.missed)
  claim doubt(split) >= doubt(lopsided)

  // With as many trials, the two variances differ only in their tops.
  prove variance_top(split) >= variance_top(lopsided)

  variance_is_doubted(split, lopsided)
}

// Of two spots with the same catch rate, the one with fewer trials is never the surer.
pub proof fn few_trials_are_doubted(few: Tally, many: Tally) {
  require few.total() <= many.total()
  require few.caught * many.missed == many.caught * few.missed
  claim doubt(few) >= doubt(many)

  // The variance is a quarter of (1 - (lead / both)²) / (both + 1), where `lead` is the majority's.
  (trials, more_trials) = (few.caught + few.missed, many.caught + many.missed)
  (lead, long_lead) = ((few.caught - few.missed).abs(), (many.caught - many.missed).abs())
  smaller_lead_varies_more(
    variance_top(few),
    trials + 2,
    lead,
    variance_top(many),
    more_trials + 2,
    long_lead,
  )
  variance_is_doubted(few, many)
}

proof fn smaller_lead_varies_more(
  top: Int,
  both: Int,
  lead: Int,
  other_top: Int,
  other_both: Int,
  other_lead: Int,
) {
  require 0 < both <= other_both, other_top >= 0, 0 <= lead * other_both <= other_lead * both
  require 4 * top == both * both - lead * lead
  require 4 * other_top == other_both * other_both - other_lead * other_lead
  claim top * (other_both * other_both * (other_both + 1)) >= other_top * (both * both * (both + 1))

  products_keep_order(
    other_top * both * both,
    both + 1,
    top * other_both * other_both,
    other_both + 1,
  )
}

proof fn products_keep_order(a: Int, b: Int, c: Int, d: Int) {
  require 0 <= a <= c, 0 <= b <= d
  claim a * b <= c * d
}

proof fn has_a_blank(survey: Survey, shortlist: [Spot]) {
  require shortlist.all_distinct(spot => spot)
  claim if survey.tallies.size < shortlist.size {
    shortlist.any(spot => not survey.has_tested(spot))
  }

  if shortlist.all(spot => survey.has_tested(spot)) {
    pigeonhole(shortlist, spot => spot, survey.tallies.keys())
  }
}
