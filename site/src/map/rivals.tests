import ../rules/samples { ann, ben, play, tuned }
import ../rules/spot { spots }

fn match_of(
  one: Logbook,
  other: Logbook,
  scope: Scope = Scope { trick: :one_card },
) -> List<Summary> {
  (first, second) = (Player { name: "Ann", logbook: one }, Player { name: "Ben", logbook: other })
  [summarize_match(first, second, scope), summarize_match(second, first, scope)]
}

fn headlines_of(summaries: [Summary]) -> List<Text> { summaries.map(it => it.headline) }

test "Ann reaches further than Ben in the regions that they share, whichever is open" {
  said = match_of(ann(), ben(2))
  expect headlines_of(said) == List.filled(2, "Ann reaches further than Ben")
  expect said[0].detail
    == "In the 6 regions that both have tested with one card, reach covers 100% of the floor for Ann, "
      + "and 33% for Ben. That's a rough sketch, and more acts will firm it up. Ann did better in 4 "
      + "regions, and Ben in 0."
  expect said[1].detail.contains("33% of the floor for Ben, and 100% for Ann.")
  expect said[1].detail.ends_with("Ben did better in 0 regions, and Ann in 4.")
}

test "three regions to none are no clear difference" {
  said = match_of(ann(), ben(3))
  expect headlines_of(said) == List.filled(2, "No clear difference in reach so far")
  expect said[0].detail.contains("100% of the floor for Ann, and 50% for Ben.")
  expect said[0].detail.ends_with(
    "in 3 regions, and Ben in 0. More acts may show a clear difference."
  )
}

test "it's too early for a trick or a crowding that they haven't both tested" {
  scope = each(Scope { trick: :three_cards }, Scope { trick: :one_card, crowding: :packed })
  said = match_of(ann(), ben(2), scope: scope)
  expect headlines_of(said) == List.filled(2, "Too early to compare")
  expect said[0].detail.starts_with("Ann and Ben have both tested 0 regions")
}

test "five shared regions are too few" {
  var five = tuned(14)
  for spot in spots[..5] { play(edit five, spot, :missed) }
  said = match_of(ann(), five)[0]
  expect said.headline == "Too early to compare"
  expect said.detail
    == "Ann and Ben have both tested 5 regions with one card. It takes 6 to compare them."
}

test "different wobbles can't be compared, for any trick or crowding" (scope: Scope) {
  said = match_of(ann(), ben(2, tilt: 10), scope: scope)
  expect headlines_of(said) == List.filled(2, "Different wobbles can't be compared")
  expect said[0].detail
    == "Plates tip by 14° for Ann, and by 10° for Ben. For a fair match, add a logbook that borrows "
      + "the wobble of one of them."
}

test "it's just too early while one is rehearsing, whatever its wobble" {
  rehearsing = each(Logbook(), tuned(10).lend_tilt() else panic("it has rehearsed"))
  expect headlines_of(match_of(ann(), rehearsing)) == List.filled(2, "Too early to compare")
}
