import test_tabs { css }
import ../rules/plate { Crowding }
import ../rules/samples { far_left, near_top, play, rehearsed }
import ../rules/spot { spots }
import ../testing/eyes { is_bare, picture, shade_of }
import ../testing/player { answer_right, answer_wrong_suit, watch }
import ../testing/saves { open_show }

with test_tabs

test "only a trial with the right suit paints the map, and only its own region" {
  tab = open_show(rehearsed())
  easy = picture(tab, ".map[data-trick=one_card]")
  hard = picture(tab, ".map[data-trick=three_cards]")

  peeked = watch(tab, "Begin")
  answer_wrong_suit(tab, peeked)
  expect spots.all(spot => is_bare(easy, spot))

  caught = watch(tab, "Next")
  answer_right(tab, caught)
  expect spots.filter(spot => not is_bare(easy, spot)) == [caught.spot()]
  expect shade_of(easy, caught.spot()) == :blue
  expect spots.all(spot => is_bare(hard, spot))
  expect tab.texts(css("figcaption"))
    == ["One card 1 of 24 regions tested", "Three cards 0 of 24 regions tested"]
}

test "each map beside the stage has its own trick's trials, whatever their crowding" {
  crowding = each(Crowding.all)
  var logbook = rehearsed()
  for _ in 0..16 { play(edit logbook, near_top, :caught, crowding: crowding) }
  play(edit logbook, far_left, :missed, crowding: crowding)
  tab = open_show(logbook)
  easy = picture(tab, ".map[data-trick=one_card]")
  hard = picture(tab, ".map[data-trick=three_cards]")
  expect [near_top, far_left].map(spot => shade_of(easy, spot)) == [:blue, :bare]
  expect [near_top, far_left].map(spot => shade_of(hard, spot)) == [:bare, :red]
}
