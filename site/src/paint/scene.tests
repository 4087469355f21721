// These go through a trial frame by frame, at 20 frames a second, and read what's on the canvas.
import test_tabs { wait }
import ../rules/cards { Suit }
import ../rules/plate { Crowding, Plate }
import ../rules/point { Point }
import ../rules/samples { due_for }
import ../testing/eyes {
  Picture, card_places, drawn_lean, picture, pixel_ratio, suit_at, tipped_plates,
}
import ../testing/player { answer_blindly }
import ../testing/saves { open_show, saved_logbook }

with test_tabs

type Card = face_down | face_up(Suit) | gone

fn cards_on(scene: Picture, trick: Trick) -> List<Card> {
  card_places(trick).map(x => {
    if scene.color_at(Point { x }).a < 128 { return Card.gone }
    :face_up(suit_at(scene, x, trick) else return :face_down)
  })
}

// Steps to the first frame where the cards look different, and returns how many milliseconds it
// took.
fn time_until_change(scene: Picture, trick: Trick) -> Int {
  first = cards_on(scene, trick)
  for frames in 1..=40 {
    wait(50ms)
    if cards_on(scene, trick) != first { return frames * 50 }
  }

  panic("the cards didn't change")
}

test "the cards are face up for 300 ms, and then face down for 200 ms" {
  set_time_limit(120s)
  trick = each(Trick.all)
  tab = open_show(due_for(trick, :alone))
  scene = picture(tab, "#scene")
  tab.press("n")
  wait(50ms)
  expect cards_on(scene, trick).all(card => card == :face_down)
  _ = time_until_change(scene, trick)
  shown = cards_on(scene, trick)
  expect time_until_change(scene, trick) == 300
  expect cards_on(scene, trick).all(card => card == :face_down) and not tab.is_visible("Spade")
  expect time_until_change(scene, trick) == 200
  expect cards_on(scene, trick).all(card => card == :gone) and tab.is_visible("Spade")

  answer_blindly(tab)
  recorded = saved_logbook(tab).attempts.last() else panic("the logbook has trials")
  expect shown == recorded.trial.hand.cards(trick).map(suit => Card.face_up(suit))
}

test "color doesn't give away the odd one out" {
  set_time_limit(120s)
  tab = open_show(due_for(:three_cards, :alone))
  scene = picture(tab, "#scene")
  var has_seen_mixed_hand = false
  while not has_seen_mixed_hand {
    tab.press("n")
    wait(50ms)
    _ = time_until_change(scene, :three_cards)
    red_suits = cards_on(scene, :three_cards).count(card => card is :face_up(:heart | :diamond))
    has_seen_mixed_hand = 0 < red_suits < 3
    inks = card_places(:three_cards).map(x => scene.color_at(Point { x, y: 0.003 }))
    expect inks.all(color => color == inks[0] and color.r < 60)
    wait(500ms)
    answer_blindly(tab)
  }
}

test "the wait is 900 to 1500 ms, and differs from trial to trial" {
  set_time_limit(120s)
  tab = open_show(due_for(:one_card, :alone))
  scene = picture(tab, "#scene")
  var waits = List<Int>()
  for _ in 0..6 {
    tab.press("n")
    wait(50ms)
    waits.push(50 + time_until_change(scene, :one_card))
    wait(500ms)
    answer_blindly(tab)
  }

  expect waits.all(time => 900 <= time <= 1500) and Set.of(waits).size >= 3
}

test "of all the plates and their neighbors, just the recorded one tips, and only in the flash" {
  set_time_limit(120s)
  crowding = each(Crowding.all)
  tab = open_show(due_for(:one_card, crowding))
  scene = picture(tab, "#scene")
  tab.press("n")

  // Two frames in a row are enough, since a plate that swings isn't near level in both.
  wait(700ms)
  for _ in 0..2 {
    wait(50ms)
    expect tipped_plates(scene, crowding).is_empty()
  }

  _ = time_until_change(scene, :one_card)
  var tipped = List<Plate>()
  for frame in 0..10 {
    for plate in tipped_plates(scene, crowding) {
      expect frame < 6
      if not tipped.has(plate) { tipped.push(plate) }
    }

    wait(50ms)
  }

  answer_blindly(tab)
  recorded = saved_logbook(tab).attempts.last() else panic("the logbook has trials")
  expect recorded.trial.crowding == crowding
  expect tipped == [Plate { spot: recorded.trial.spot, seat: :main }]
}

test "each of the eight sizes of wobble is drawn at its own angle" {
  set_time_limit(120s)
  (catches, tilt) = each((0, 36), (1, 26), (2, 19), (3, 14), (4, 10), (5, 7), (6, 5), (7, 3))
  tab = open_show(due_for(:one_card, :alone, catches: catches))
  tab.resize(1280, 800, pixel_ratio: pixel_ratio)
  scene = picture(tab, "#scene")
  tab.press("n")
  wait(50ms)
  _ = time_until_change(scene, :one_card)

  // The flash's second frame is near the top of the swing.
  wait(50ms)
  [spot] = spots.filter(it => drawn_lean(scene, it).abs() > 1.5) else panic("one plate should lean")
  var leans = List<F64>()
  for _ in 0..4 {
    leans.push(drawn_lean(scene, spot))
    wait(50ms)
  }

  // Wherever three frames fall in half a wave, their squares add up to 1.5 times its height's.
  drawn = ((leans[0].powi(2) + leans[1].powi(2) + leans[2].powi(2)) / 1.5).sqrt()

  // Pixels measure it to about 3%, and each size is over a third wider than the next.
  expect drawn.is_near(F64(tilt), 0.3 + 0.04 * F64(tilt))
  expect leans[0] > 0.0 and leans[3] < 0.0

  wait(300ms)
  answer_blindly(tab)
  recorded = saved_logbook(tab).attempts.last() else panic("the logbook has trials")
  expect recorded.trial.spot == spot and recorded.trial.tilt == tilt
}
