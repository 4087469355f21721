expect settle_names([""]) == ["Player 1"]

test "a name that's damaged or repeated gets a stand-in, and the others keep theirs" {
  expect settle_names(["Ann", "x".repeat(21), "ANN", "player 1"])
    == ["Ann", "Player 2", "Player 3", "player 1"]
}
