// One frame of all that moves on stage.
import browser
import math { tau }
import ../rules/cards { Trick }
import ../rules/plate { Plate, plates }
import ../rules/round { Round, flash_time }
import ./deck { paint_backs, paint_faces }
import ./china { paint_plate, paint_poles }
import ./pen { Pen }
import ./reveal { paint_reveal }

// The neighbors have finished arriving long before the earliest flash.
const arrival_time = 350.0

pub fn paint_idle(pen: Pen, trick: Trick, seconds: F64) {
  paint_level(pen, plates(:alone), seconds)
  paint_backs(pen, trick)
}

// `verdict_age` is the time in seconds since the round was answered, if it has been.
pub fn paint_round(pen: Pen, round: Round, seconds: F64, verdict_age: F64) {
  trial = round.trial
  if round.is_playing() {
    paint_performance(pen, round, seconds)
  } else if round.attempt() is some(attempt) {
    paint_level(pen, plates(:alone).filter(plate => plate.spot != trial.spot), seconds)
    paint_poles(pen, [trial.spot.position()])
    paint_reveal(pen, attempt, verdict_age, seconds)
  } else {
    paint_level(pen, plates(:alone), seconds)
  }

  match round.phase() {
    :waiting | :masking | :spoiled => paint_backs(pen, trial.trick)
    :flashing | :answered => paint_faces(pen, trial.trick, trial.hand)
    :asking => {}
  }
}

fn paint_performance(pen: Pen, round: Round, seconds: F64) {
  // The plate tips one way and then the other, and is level again as the flash ends.
  lean = F64(round.trial.tilt) * (tau * F64(round.time_into_flash()) / F64(flash_time)).sin()
  arrival = min(F64(round.elapsed) / arrival_time, 1.0)
  poses = round.poses()

  paint_poles(pen, poses.map(pose => pose.plate.position()))
  for pose in poses {
    pen.global_alpha = if pose.plate.seat is :main { 1.0 } else { arrival }
    paint_plate(
      pen,
      pose.plate.position(),
      seconds,
      lean: if pose.is_wobbling { lean } else { 0.0 },
    )
  }

  pen.global_alpha = 1.0
}

fn paint_level(pen: Pen, level: [Plate], seconds: F64) {
  centers = level.map(plate => plate.position())
  paint_poles(pen, centers)
  for center in centers { paint_plate(pen, center, seconds) }
}
