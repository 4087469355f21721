// One frame of all that moves on stage.
import browser
import math { pi, tau }
import ../rules/cards { Trick }
import ../rules/round { Round, flash_time }
import ../rules/spot { Spot, spots }
import ./china { paint_plate, paint_poles, settling_lean }
import ./deck { paint_backs, paint_faces }
import ./pen { Pen, glow, lamplight }
import ./reveal { paint_reveal }

// The neighbors have finished arriving long before the earliest flash.
const arrival_ms = 350.0

const seconds_an_example = 2.0

// Before a part begins, the plates take turns to wobble, so that a newcomer sees what to look for.
pub fn paint_idle(pen: Pen, trick: Trick, seconds: F64) {
  turn = (seconds / seconds_an_example).to_int_clamped(0, 1 << 40)
  example = spots[turn * 11 % spots.size]
  age = seconds.floor_mod(seconds_an_example)

  paint_all_but(pen, example, seconds)
  glow(pen, example.position(), 0.16, lamplight, 0.3 * (pi * age / seconds_an_example).sin())
  paint_plate(pen, example.position(), seconds, lean: settling_lean(age))
  paint_backs(pen, trick)
}

// `verdict_age` is the time in seconds since the round was answered, if it has been.
pub fn paint_round(pen: Pen, round: Round, seconds: F64, verdict_age: F64) {
  trial = round.trial
  if round.is_playing() {
    paint_performance(pen, round, seconds)
  } else if round.attempt() is some(attempt) {
    paint_all_but(pen, trial.spot, seconds)
    paint_reveal(pen, attempt, verdict_age, seconds)
  } else {
    paint_all_but(pen, none, seconds)
  }

  match round.phase() {
    :waiting | :masking | :spoiled => paint_backs(pen, trial.trick)
    :flashing | :answered => paint_faces(pen, trial.trick, trial.hand)
    :asking => {}
  }
}

fn paint_performance(pen: Pen, round: Round, seconds: F64) {
  // The plate tips one way and then the other, and is level again as the flash ends.
  swing = F64(round.trial.tilt) * (tau * F64(round.time_into_flash()) / F64(flash_time)).sin()
  arrival = min(F64(round.elapsed) / arrival_ms, 1.0)
  poses = round.poses()

  paint_poles(pen, poses.map(pose => pose.plate.position()))
  for pose in poses {
    lean = if pose.is_wobbling { swing } else { 0.0 }
    pen.global_alpha = if pose.plate.seat is :main { 1.0 } else { arrival }
    paint_plate(pen, pose.plate.position(), seconds, lean: lean)
  }

  pen.global_alpha = 1.0
}

// Paints the main plates level, and leaves one pole bare for the caller.
fn paint_all_but(pen: Pen, left_out: Spot?, seconds: F64) {
  paint_poles(pen, spots.map(spot => spot.position()))
  for spot in spots {
    if spot != left_out { paint_plate(pen, spot.position(), seconds) }
  }
}
