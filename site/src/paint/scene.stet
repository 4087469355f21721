// One frame of all that moves on stage.
import browser
import math { pi }
import ../rules/cards { Trick }
import ../rules/round { Round }
import ../rules/spot { Spot, spots }
import ./china { paint_plate, paint_poles, settling_lean }
import ./deck { paint_backs, paint_faces }
import ./pen { Pen, glow, lamplight }
import ./reveal { paint_reveal }

// The neighbors have finished arriving long before the earliest flash.
const arrival_ms = 350.0

const seconds_an_example = 2.0

// Before a part begins, the plates take turns to wobble, so that a newcomer sees what to look for.
pub fn paint_idle(pen: Pen, trick: Trick, seconds: F64) {
  turn = (seconds / seconds_an_example).to_int_clamped(0, 1 << 40)
  example = spots[turn * 11 % spots.size]
  age = seconds.floor_mod(seconds_an_example)

  paint_all_but(pen, example, seconds)
  glow(pen, example.position(), 0.16, lamplight, 0.3 * (pi * age / seconds_an_example).sin())
  paint_plate(pen, example.position(), seconds, lean: settling_lean(age))
  paint_backs(pen, trick)
}

// `verdict_age` is the time in seconds since the round was answered, if it has been.
pub fn paint_round(pen: Pen, round: Round, seconds: F64, verdict_age: F64) {
  // Until the verdict, no plate leans but the trial's own, and that one only during the flash.
  claim before paint_plate(_, center, _, lean) {
    lean == 0.0
      or round.phase() == :answered
      or (round.phase() == :flashing and identical(center, round.trial.spot.position()))
  }

  claim if round.phase() == :flashing { has_painted_wobble(round) }
  claim if round.phase() != :answered { paint_reveal never called }

  // The trial's cards are face up for the flash and the verdict, and at no other time.
  claim before paint_faces(_, trick, hand) {
    round.phase() is :flashing | :answered
      and trick == round.trial.trick
      and hand == round.trial.hand
  }

  claim if round.phase() == :flashing { paint_faces called and paint_backs never called }
  claim if round.phase() is :waiting | :masking { paint_backs called }

  trial = round.trial
  if round.is_playing() {
    paint_performance(pen, round, seconds)
  } else if round.attempt() is some(attempt) {
    paint_all_but(pen, trial.spot, seconds)
    paint_reveal(pen, attempt, verdict_age, seconds)
  } else {
    paint_all_but(pen, none, seconds)
  }

  match round.phase() {
    :waiting | :masking | :spoiled => paint_backs(pen, trial.trick)
    :flashing | :answered => paint_faces(pen, trial.trick, trial.hand)
    :asking => {}
  }
}

// The trial's main plate has been painted with the whole of its swing.
spec fn has_painted_wobble(round: Round) -> Bool {
  any paint_plate(_, center, _, lean) returned _ {
    identical(center, round.trial.spot.position()) and identical(lean, round.swing())
  }
}

fn paint_performance(pen: Pen, round: Round, seconds: F64) {
  claim if round.phase() == :flashing { has_painted_wobble(round) }

  arrival = min(F64(round.elapsed) / arrival_ms, 1.0)
  poses = round.poses()

  paint_poles(pen, poses.map(pose => pose.plate.position()))
  for at, pose in poses {
    invariant if poses[..at].any(earlier => earlier.is_wobbling) { has_painted_wobble(round) }

    lean = if pose.is_wobbling { round.swing() } else { 0.0 }
    pen.global_alpha = if pose.plate.seat is :main { 1.0 } else { arrival }
    paint_plate(pen, pose.plate.position(), seconds, lean: lean)
  }

  pen.global_alpha = 1.0
}

// Paints the main plates level, and leaves one pole bare for the caller.
fn paint_all_but(pen: Pen, left_out: Spot?, seconds: F64) {
  paint_poles(pen, spots.map(spot => spot.position()))
  for spot in spots {
    if spot != left_out { paint_plate(pen, spot.position(), seconds) }
  }
}
