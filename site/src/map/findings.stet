// What the two maps add up to, in figures and in words.
import ../rules/logbook { Logbook }
import ../rules/names { Player }
import ../rules/spot { Spot, spots }
import ../rules/survey { Scope, Survey, Tally }
import ./counts { overall }
import ./terrain { percent_in_reach, terrain }

part evidence
part rivals

const regions_to_compare = 6

// Until each map has about two trials for each region, a few lucky ones can move it a long way.
const trials_to_settle = 48

// A difference of this many points of reach, or fewer, isn't worth a headline.
const margin = 5

const advice = " More acts may show a clear difference."

// `easy` and `hard` are the percent of the shared regions that's within reach.
pub type Comparison = too_early(shared: Int) | measured(shared: Int, easy: Int, hard: Int)

// Only the regions that both maps have are compared, or the one with more inner regions would win.
pub fn compare(easy: Survey, hard: Survey) -> Comparison {
  spec in_both = easy.tallies.keys().count(spot => hard.has_tested(spot))
  claim if result is :too_early(count) { count == in_both }
  claim if result is :measured(count, _, _) { count == in_both and count >= 6 }

  // Each trick is credited with its own reach.
  spec easy_reach = percent_in_reach(terrain(easy.shared_with(hard)))
  spec hard_reach = percent_in_reach(terrain(hard.shared_with(easy)))
  claim if result is :measured(_, first, second) { easy_reach == first and hard_reach == second }
  claim if result is :too_early(_) { in_both < 6 or easy_reach is none or hard_reach is none }

  // A region that only one trick has tested isn't measured, and isn't blended into one that is.
  claim before terrain(measured) {
    every spot: Spot {
      measured.has_tested(spot) == (easy.has_tested(spot) and hard.has_tested(spot))
    }
  }

  easy_regions = terrain(easy.shared_with(hard))
  hard_regions = terrain(hard.shared_with(easy))
  shared = easy_regions.size
  match (percent_in_reach(easy_regions), percent_in_reach(hard_regions)) {
    (some(a), some(b)) if shared >= regions_to_compare => :measured(shared, a, b)
    else => :too_early(shared)
  }
}

table Finding | headline: Str {
  shrinks     | "The hard trick shrinks your reach"
  further     | "You reach further with the hard trick"
  unclear     | "No clear difference in reach so far"
}

pub data Summary { headline: Text, detail: Text }

pub fn summarize(easy: Survey, hard: Survey) -> Summary {
  claim if compare(easy, hard) is :measured(_, easy_reach, hard_reach) {
    says_shrinks(result) == reaches_further(easy, hard, easy_reach, hard_reach)
      and says_further(result) == reaches_further(hard, easy, hard_reach, easy_reach)
      and says_unclear(result) == not (says_shrinks(result) or says_further(result))
  } else {
    result.headline is "Nothing is painted yet" | "Your map is taking shape"
  }

  // However far they move the areas, three regions that went worse are never a finding.
  claim if says_shrinks(result) { wins(easy, hard) > wins(hard, easy) + 3 }
  claim if says_further(result) { wins(hard, easy) > wins(easy, hard) + 3 }

  if easy.tallies.is_empty() and hard.tallies.is_empty() {
    return Summary {
      headline: "Nothing is painted yet",
      detail: "After the rehearsal, each trial where you name the right suit paints one region.",
    }
  }

  match compare(easy, hard) {
    :too_early(shared) => Summary {
      headline: "Your map is taking shape",
      detail: "To compare the tricks, {regions_to_compare} regions have to be tested with both. "
        + "So far you have {shared}.",
    }
    :measured(shared, easy_reach, hard_reach) => {
      one_card = Standing { wins: regions_won(easy, hard), reach: easy_reach }
      three_cards = Standing { wins: regions_won(hard, easy), reach: hard_reach }
      finding = judge(one_card, three_cards)
      Summary {
        headline: finding.headline,
        detail: "In the {shared} regions tested with both tricks, your reach covers {easy_reach}% "
          + "of the floor with one card, and {hard_reach}% with three.{caution(easy, hard)} "
          + "You did better in {one_card.wins.with_noun("region", "regions")} with one card, and in "
          + "{three_cards.wins} with three."
          + if finding == :unclear { advice } else { "" },
      }
    }
  }
}

// The regions where `one` caught the higher share of wobbles, which is to say at better odds. An
// untested region makes both sides 0, so nobody wins it.
fn regions_won(one: Survey, other: Survey) -> Int {
  claim result == wins(one, other)

  spots.count(spot => {
    (own, rival) = (one.at(spot), other.at(spot))
    Int(own.caught) * rival.missed > Int(rival.caught) * own.missed
  })
}

// How many regions a trick won, and the percent of the shared floor that's within its reach.
data Standing { wins: Int, reach: Int }

fn judge(easy: Standing, hard: Standing) -> Finding {
  if easy.outreaches(hard) { return :shrinks }
  if hard.outreaches(easy) { :further } else { :unclear }
}

// If each win were a coin toss, the gap would reach twice the square root of their number only
// about one time in twenty.
fn Standing.outreaches(self, other: Standing) -> Bool {
  gap = @wins - other.wins
  has_lead = gap > 0 and gap * gap >= 4 * (@wins + other.wins)
  has_lead and @reach - other.reach > margin
}

fn caution(easy: Survey, hard: Survey) -> Str {
  is_settled = min(overall(easy).total(), overall(hard).total()) >= trials_to_settle
  if is_settled { "" } else { " That's a rough sketch, and more acts will firm it up." }
}
