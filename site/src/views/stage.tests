// These keep a part of the stage out of the player's sight, in each way that a browser can.
import test_tabs { BrowserTab, css, wait }
import ../rules/samples { play, rehearsed }
import ../rules/spot { Direction, Spot, spots }
import ../testing/player { answer_blindly }
import ../testing/saves { open_show, saved_logbook }

with test_tabs

// Each hides at least the outer plate in its `direction`.
table Obstacle | width: Int | height: Int | direction: Direction {
  scrolling    | 360        | 640         | :top
  short_window | 1280       | 240         | :bottom
  notice       | 560        | 300         | :bottom
  pinch        | 360        | 640         | :left
}

// Opens a show that has tested every spot but one, and so plans that one often.
fn open_with_blank(blank: Spot, obstacle: Obstacle) -> BrowserTab {
  var logbook = rehearsed()
  others = spots.filter(spot => spot != blank)
  while logbook.attempts.size < 64 {
    done = logbook.attempts.count(attempt => attempt.trial.trick == logbook.trick())
    play(edit logbook, others[done % others.size], :caught)
  }

  tab = open_show(logbook)
  tab.set_frame_rate(10)
  tab.resize(obstacle.width, obstacle.height)
  tab
}

fn spread_fingers(tab: BrowserTab) {
  tab.finger_down(css("#scene"), 128.0, 178.0, finger: 1)
  tab.finger_down(css("#scene"), 228.0, 178.0, finger: 2)
  tab.finger_move(css("#scene"), 288.0, 178.0, finger: 2)
}

// Plays eight trials, scrolling this far down during each, and returns the spots that were scored.
fn scored_spots(tab: BrowserTab, scroll: F64) -> List<Spot> {
  for _ in 0..8 {
    tab.press("n")
    wait(200ms)
    if scroll > 0.0 {
      tab.scroll_by(css("#scene"), 0.0, scroll + tab.bounding_box(css("#scene")).y)
    }

    wait(2s)
    answer_blindly(tab)
  }

  saved_logbook(tab).attempts[64..].map(attempt => attempt.trial.spot)
}

test "a plate that's out of sight is never scored, and the others still are" {
  set_time_limit(120s)
  obstacle = each(Obstacle.all)
  hidden = Spot { ring: :outer, direction: obstacle.direction }
  tab = open_with_blank(hidden, obstacle)
  if obstacle == :pinch { spread_fingers(tab) }
  if obstacle == :notice {
    tab.set_storage_full(true)
    tab.click("Sound")
    tab.set_storage_full(false)
  }

  scored = scored_spots(tab, if obstacle == :scrolling { 70.0 } else { 0.0 })
  expect not scored.has(hidden) and 0 < scored.size < 8
}

test "a plate that's in sight isn't scored if the cards weren't" {
  set_time_limit(120s)
  tab = open_with_blank(Spot { ring: :outer, direction: :bottom }, :scrolling)
  tab.resize(800, 360)
  expect scored_spots(tab, 170.0).is_empty()
  scene = tab.bounding_box(css("#scene"))
  expect scene.y + scene.height / 2.0 < 0.0
}
