// What a comparison of two maps comes to, in words. This file has two tricks, and rivals.stet has
// two players.
import ../rules/logbook { Logbook }
import ../rules/names { Player }
import ../rules/survey { Scope, Survey }
import ./comparison {
  Winner, compare, comparing_is_mutual, judge, reaches_further, regions_to_compare, wins,
}
import ./counts { overall }

part rivals

// Until each map has about two trials for each region, a few lucky ones can move it a long way.
const trials_to_settle = 48

const no_clear_difference = "No clear difference in reach so far"

pub data Summary { headline: Text, detail: Text }

pub fn summarize(easy: Survey, hard: Survey) -> Summary {
  claim if compare(easy, hard) is :measured(_, one_card, three_cards) {
    says_shrinks(result) == reaches_further(easy, hard, one_card.reach, three_cards.reach)
      and says_further(result) == reaches_further(hard, easy, three_cards.reach, one_card.reach)
      and says_unclear(result) == not (says_shrinks(result) or says_further(result))
  } else {
    result.headline is "Nothing is painted yet" | "Your map is taking shape"
  }

  // However far they move the areas, three regions that went worse are never a finding.
  claim if says_shrinks(result) { wins(easy, hard) > wins(hard, easy) + 3 }
  claim if says_further(result) { wins(hard, easy) > wins(easy, hard) + 3 }

  if easy.tallies.is_empty() and hard.tallies.is_empty() {
    return Summary {
      headline: "Nothing is painted yet",
      detail: "After the rehearsal, each trial where you name the right suit paints one region.",
    }
  }

  match compare(easy, hard) {
    :too_early(shared) => Summary {
      headline: "Your map is taking shape",
      detail: "To compare the tricks, {regions_to_compare} regions have to be tested with both. "
        + "So far you have {shared}.",
    }
    :measured(shared, one_card, three_cards) => {
      winner = judge(one_card, three_cards)
      Summary {
        headline: match winner {
          :first => "The hard trick shrinks your reach"
          :second => "You reach further with the hard trick"
          :neither => no_clear_difference
        },
        detail: "In the {shared} regions tested with both tricks, your reach covers "
          + "{one_card.reach}% of the floor with one card, and {three_cards.reach}% with three."
          + "{caution(easy, hard)} You did better in {one_card.wins.with_noun("region", "regions")} "
          + "with one card, and in {three_cards.wins} with three.{advice(winner)}",
      }
    }
  }
}

fn caution(first: Survey, second: Survey) -> Str {
  is_settled = min(overall(first).total(), overall(second).total()) >= trials_to_settle
  if is_settled { "" } else { " That's a rough sketch, and more acts will firm it up." }
}

fn advice(winner: Winner) -> Str {
  if winner == :neither { " More acts may show a clear difference." } else { "" }
}

// The claims spell the headlines out for themselves, so that a slip in the code's words shows.
spec fn says_shrinks(summary: Summary) -> Bool {
  summary.headline == "The hard trick shrinks your reach"
}

spec fn says_further(summary: Summary) -> Bool {
  summary.headline == "You reach further with the hard trick"
}

spec fn says_unclear(summary: Summary) -> Bool {
  summary.headline == "No clear difference in reach so far"
}

pub proof fn headline_favors_neither_trick(one: Survey, other: Survey) {
  claim if summarize(one, other) returns said {
    if summarize(other, one) returns swapped {
      says_shrinks(said) == says_further(swapped) and says_unclear(said) == says_unclear(swapped)
    }
  }

  comparing_is_mutual(one, other)
}
