expect settle_names([""]) == ["Player 1"]

test "a name that's damaged or repeated gets a stand-in, and the others keep theirs" {
  expect settle_names(["Ann", "x".repeat(21), "ANN", "player 1"])
    == ["Ann", "Player 2", "Player 3", "player 1"]
}

test "a name is trimmed, and then has 1 to 20 characters" {
  expect vet_name(" Ann ", []) == "Ann" and vet_name("\u{a0}A\u{3000}", []) == "A"
  for letter in ["W", "é", "🎪"] {
    expect Str(vet_name(" {letter.repeat(20)} ", [])) == letter.repeat(20)
    expect vet_name(letter.repeat(21), []) fails Refusal.long_name
  }

  expect vet_name("   ", []) fails Refusal.blank_name
}

test "only A to Z count as their small letters" {
  expect vet_name(" ANN", ["Ben", "Ann"]) fails Refusal.taken_name
  expect vet_name("É", ["é"]) == "É"
}

test "a name is kept as it was typed, and is shown with nothing that could reach outside it" {
  (typed, shown) = each(
    ("Zoë 🎪", "Zoë 🎪"),
    ("Ann\u{2069}\u{202e}", "Ann"),
    ("דן\u{2029}7\u{2067}", "\u{2068}דן 7\u{2069}"),
  )

  name = vet_name(typed, [])
  expect Str(name) == typed and "{name}" == shown
}
