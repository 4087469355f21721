// Whole shows by made-up players, whose catches are partly luck.
import random
import ../rules/cards { Trick }
import ../rules/planner { next_trial }
import ../rules/samples { ending_in, rehearsed }
import ../rules/survey { Scope }
import ./findings { summarize }

// The chance of a catch on each ring, going outward.
type Eyesight = [F64; 3]

// The headline after each show, with all kinds of crowding together.
fn headlines(easy: Eyesight, hard: Eyesight, acts: Int, shows: Int) -> List<Text> {
  var rng = random.new(1), said = List<Text>()
  for _ in 0..shows {
    var logbook = rehearsed()
    while logbook.act() < acts {
      trial = next_trial(logbook, edit rng)
      eyesight = if trial.trick == :one_card { easy } else { hard }
      is_seen = rng.chance(eyesight[Int(trial.spot.ring)])
      logbook.record(ending_in(if is_seen { :caught } else { :missed }, trial))
    }

    maps = Trick.all.map(trick => Survey.of(logbook.attempts, Scope { trick }))
    said.push(summarize(maps[0], maps[1]).headline)
  }

  said
}

test "a player who's equally good at both tricks is seldom told of a difference" {
  set_time_limit(120s)
  acts = each(4, 8)
  said = headlines([0.85, 0.55, 0.25], [0.85, 0.55, 0.25], acts, 400)

  // One in twenty would be 20, and the rest is room for the luck of these 400 shows.
  expect said.count(it => it.contains("hard trick")) <= 28
}

test "a player who's much worse at the hard trick is usually told so within eight acts" {
  set_time_limit(120s)
  said = headlines([0.95, 0.8, 0.5], [0.7, 0.35, 0.1], 8, 100)
  expect said.count(it => it == "The hard trick shrinks your reach") >= 90
  expect not said.has("You reach further with the hard trick")
}
