// What two players' maps of one trick add up to. The rule is the one for two tricks.
part of findings

// The first has the open logbook.
pub fn summarize_match(one: Player, other: Player, scope: Scope) -> Summary {
  spec ours = Survey.of(one.logbook.attempts, scope)
  spec theirs = Survey.of(other.logbook.attempts, scope)
  spec have_rehearsed = one.logbook.rehearsed == 8 and other.logbook.rehearsed == 8
  claim if have_rehearsed and one.logbook.tilt() != other.logbook.tilt() {
    result.headline == "Different wobbles can't be compared"
  } else if compare(ours, theirs) is :measured(_, first, second) {
    if reaches_further(ours, theirs, first.reach, second.reach) {
      result.headline == "{one.name} reaches further than {other.name}"
    } else if reaches_further(theirs, ours, second.reach, first.reach) {
      result.headline == "{other.name} reaches further than {one.name}"
    } else {
      says_unclear(result)
    }
  } else {
    result.headline == "Too early to compare"
  }

  // Nobody wins by having had an easier wobble in any trial.
  claim if names_a_winner(result) {
    every own in one.logbook.attempts {
      every rival in other.logbook.attempts { own.trial.tilt == rival.trial.tilt }
    }
  }

  claim if names_a_winner(result) { one.logbook.tilt() == other.logbook.tilt() }

  if have_different_tilts(one.logbook, other.logbook) {
    return Summary {
      headline: "Different wobbles can't be compared",
      detail: "Plates tip by {one.logbook.tilt()}° for {one.name}, and by "
        + "{other.logbook.tilt()}° for {other.name}. For a fair match, add a logbook that borrows "
        + "the wobble of one of them.",
    }
  }

  (own, rival) = (Survey.of(one.logbook.attempts, scope), Survey.of(other.logbook.attempts, scope))
  trick = scope.trick.label.lower_ascii()
  match compare(own, rival) {
    :too_early(shared) => Summary {
      headline: "Too early to compare",
      detail: "{one.name} and {other.name} have both tested {shared.with_noun("region", "regions")} "
        + "with {trick}. It takes {regions_to_compare} to compare them.",
    }
    :measured(shared, first, second) => {
      winner = judge(first, second)
      Summary {
        headline: match winner {
          :first => "{one.name} reaches further than {other.name}"
          :second => "{other.name} reaches further than {one.name}"
          :neither => no_clear_difference
        },
        detail: "In the {shared} regions that both have tested with {trick}, reach covers "
          + "{first.reach}% of the floor for {one.name}, and {second.reach}% for {other.name}."
          + "{caution(own, rival)} {one.name} did better in "
          + "{first.wins.with_noun("region", "regions")}, and {other.name} in {second.wins}."
          + advice(winner),
      }
    }
  }
}

// A wobble that's still being rehearsed isn't settled, and has no scored trials.
pub fn have_different_tilts(one: Logbook, other: Logbook) -> Bool {
  not one.is_rehearsing() and not other.is_rehearsing() and one.tilt() != other.tilt()
}

spec fn names_a_winner(summary: Summary) -> Bool {
  summary.headline != "Different wobbles can't be compared"
    and summary.headline != "Too early to compare"
    and not says_unclear(summary)
}

pub proof fn winner_is_the_same_whichever_is_open(one: Player, other: Player, scope: Scope) {
  claim if summarize_match(one, other, scope) returns said {
    if summarize_match(other, one, scope) returns swapped { said.headline == swapped.headline }
  }

  if Survey.of(one.logbook.attempts, scope) returns ours {
    if Survey.of(other.logbook.attempts, scope) returns theirs { comparing_is_mutual(ours, theirs) }
  }
}
