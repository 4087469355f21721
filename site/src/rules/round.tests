import ./samples { far_left, near_top, trial_at }

// A round that has run at 100 frames a second.
fn round_after(time: Int) -> Round {
  var round = Round(trial_at(far_left, crowding: :packed), 1000)
  for _ in 0..time / 10 { round.advance(10) }
  round
}

test "the flash lasts 300 ms, and the questions come 200 ms after it" {
  phases = [990, 1000, 1290, 1300, 1490, 1500, 9000].map(time => round_after(time).phase())
  expect phases == [:waiting, :flashing, :flashing, :masking, :masking, :asking, :asking]
}

test "of 120 plates, only the trial's own wobbles" {
  poses = round_after(1100).poses()
  expect poses.size == 120
  wobbling = poses.filter(pose => pose.is_wobbling).map(pose => pose.plate)
  expect wobbling == [Plate { spot: far_left, seat: :main }]
}

test "the plate tips by the trial's tilt, one way and then the other" {
  tilt = each(3..=36)
  var round = Round(Trial { ..trial_at(far_left), tilt }, 900)
  for _ in 0..12 { round.advance(75) }
  for expected in [0, tilt, 0, -tilt] {
    expect round.swing().is_near(F64(expected), 0.000_001)
    round.advance(75)
  }
}

type SteadyGap = Int where 1 <= it <= 100

test "however the frames fall, some show half the tilt each way" (
  wait: Wait,
  first: SteadyGap,
  others: List<SteadyGap>,
) {
  gaps = [first] + others
  var round = Round(trial_at(far_left), wait), swings = List<F64>(), frame = 0
  while round.is_playing() {
    round.advance(gaps[frame % gaps.size])
    frame += 1
    if round.phase() == :flashing { swings.push(round.swing() / F64(round.trial.tilt)) }
  }

  expect swings.any(swing => swing > 0.499) and swings.any(swing => swing < -0.499)
}

test "a stutter is forgiven before the flash, but not during it" {
  var early = round_after(990), during = round_after(1100)
  early.advance(400)
  during.advance(101)
  expect early.phase() == :flashing and during.phase() == :spoiled
}

test "a stutter just before the flash takes nothing from it" {
  var round = round_after(990), face_up = 0
  round.advance(400)
  while round.phase() == :flashing {
    round.advance(10)
    face_up += 10
  }

  expect face_up == 300
}

test "a stall may last 100 ms during the flash, and 500 ms around it" {
  (time, limit) = each((0, 500), (990, 500), (1000, 100), (1290, 100), (1300, 500), (1490, 500))
  var forgiven = round_after(time), spoiled = round_after(time)
  forgiven.advance(limit)
  spoiled.advance(limit + 1)
  expect forgiven.phase() != :spoiled and spoiled.phase() == :spoiled
}

test "a long absence spoils the trial, unless the questions are already up" {
  var early = round_after(100), late = round_after(1500)
  early.advance(5000)
  late.advance(5000)
  late.spoil()
  expect early.phase() == :spoiled and late.phase() == :asking
}

test "an answer before the questions is ignored" {
  var round = round_after(1400)
  round.name_suit(:heart)
  round.report(:unseen)
  expect round.suit is none and round.sighting is none
}

test "the first answer can be changed, until the second is given" {
  var round = round_after(1500)
  round.report(:at(near_top))
  round.report(:at(far_left))
  expect round.attempt() is none
  round.name_suit(:club)
  round.name_suit(:heart)
  expect round.attempt() == Attempt { trial: round.trial, suit: :club, sighting: :at(far_left) }
}
