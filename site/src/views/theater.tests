import test_tabs { css, wait }
import ../player { is_bare, open_show, picture, shade_of, watch }
import ../rules/samples { rehearsed }
import ../rules/spot { spots }

with test_tabs

test "only a trial with the right suit paints the map, and only its own region" {
  tab = open_show(rehearsed())
  easy = picture(tab, ".map[data-trick=one_card]")
  hard = picture(tab, ".map[data-trick=three_cards]")

  peeked = watch(tab, "Begin")
  tab.click(peeked.other_suit().label)
  tab.click(peeked.spot().label())
  expect spots.all(spot => is_bare(easy, spot))

  caught = watch(tab, "Next")
  tab.click(caught.suit().label)
  tab.click(caught.spot().label())
  expect spots.filter(spot => not is_bare(easy, spot)) == [caught.spot()]
  expect shade_of(easy, caught.spot()) == :blue
  expect spots.all(spot => is_bare(hard, spot))
  expect tab.texts(css("figcaption"))
    == ["One card 1 of 24 regions tested", "Three cards 0 of 24 regions tested"]
}
