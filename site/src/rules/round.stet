// A trial as it's played: a wait, the flash, a mask over the cards, and then two questions.
// Times are in milliseconds.
import math { tau }
import ./cards { Suit }
import ./plate { Plate, plates }
import ./trial { Attempt, Sighting, Trial }

part exposure
part steady

// The flash is too short for the eyes to read the card and then travel to the plate.
pub const flash_time = 300
const mask_time = 200

// A longer gap between frames spoils the trial, since the player may have missed the flash through
// no fault of their own. That also covers a tab that's hidden, which gets no frames at all.
const longest_flash_gap = 100
const longest_other_gap = 500

// The wait varies, so that the flash can't be timed.
pub type Wait = Int where 900 <= it <= 1500

pub type Phase = waiting | flashing | masking | asking | answered | spoiled

pub type Round {
  pub readonly trial: Trial,
  wait: Wait,
  pub readonly elapsed: Size = 0,
  pub readonly flash_frames: Size = 0,
  is_spoiled: Bool = false,
  pub readonly suit: Suit? = none,
  pub readonly sighting: Sighting? = none,
}
  // The clock can't get through the flash without stopping in it for a frame, every so often.
  claim if @elapsed >= @wait {
    @flash_frames * longest_flash_gap > min(@elapsed - @wait, flash_time - 1)
  }

  // Nothing is answered before the questions, and the answers are about the trial that was shown.
  claim if @suit is not none or @sighting is not none {
    not @is_spoiled and @elapsed - @wait >= 500
  }
  claim every method { @trial == old @trial and @wait == old @wait }

  // A trial that has been thrown away can't come back, and a verdict is final.
  claim every method {
    if old @phase() is :spoiled | :answered { identical(self, old self) }
  }

pub fn Round.new(trial: Trial, wait: Wait) -> Round {
  claim result.trial == trial and result.phase() == :waiting and result.time_into_flash() == -wait

  Round { trial, wait }
}

// This is negative before the flash begins.
pub fn Round.time_into_flash(self) -> Int { @elapsed - @wait }

pub fn Round.phase(self) -> Phase {
  if @is_spoiled { return :spoiled }
  time = @time_into_flash()
  if time < 0 { return :waiting }
  if time < flash_time { return :flashing }
  if time < flash_time + mask_time { return :masking }
  if @suit is none or @sighting is none { :asking } else { :answered }
}

pub fn Round.is_playing(self) -> Bool { @phase() is :waiting | :flashing | :masking }

// Moves on to the next frame, which comes `gap` after the last.
pub fn Round.advance(edit self, gap: Size) {
  claim @flash_frames == old @flash_frames or @phase() == :flashing
  claim if not old @is_playing() { identical(self, old self) }

  // The limits are written as the README gives them, so that changing a constant breaks this.
  claim if old @phase() == :flashing { (@phase() == :spoiled) == (gap > 100) }
  claim if old @phase() is :waiting | :masking { (@phase() == :spoiled) == (gap > 500) }

  // A gap counts in full, except that none of the flash goes by before its first frame is drawn.
  claim if old @phase() == :waiting and gap <= 100 { @elapsed == min(old @elapsed + gap, @wait) }
  claim if old @phase() is :flashing | :masking and gap <= 100 { @elapsed == old @elapsed + gap }

  if not @is_playing() { return }
  if gap > (if @phase() == :flashing { longest_flash_gap } else { longest_other_gap }) {
    return @spoil()
  }

  step = min(gap, longest_flash_gap)
  @elapsed = if @phase() == :waiting { min(@elapsed + step, @wait) } else { @elapsed + step }
  if 0 <= @elapsed - @wait < flash_time { @flash_frames += 1 }
}

pub fn Round.spoil(edit self) {
  claim if old @phase() is :waiting | :flashing | :masking {
    @phase() == :spoiled
  } else {
    identical(self, old self)
  }

  if @is_playing() { @is_spoiled = true }
}

// The two answers may come in either order, and the first can be changed until the second is in.
pub fn Round.name_suit(edit self, suit: Suit) {
  claim if old @phase() == :asking { @suit == suit } else { identical(self, old self) }
  claim identical(self, Round { ..old self, suit: @suit })

  if @phase() == :asking { @suit = suit }
}

pub fn Round.report(edit self, sighting: Sighting) {
  claim if old @phase() == :asking { @sighting == sighting } else { identical(self, old self) }
  claim identical(self, Round { ..old self, sighting: @sighting })

  if @phase() == :asking { @sighting = sighting }
}

pub fn Round.attempt(self) -> Attempt? {
  claim (result is not none) == (@phase() == :answered)

  // Nobody is scored on a wobble that they weren't shown.
  claim if result is some(attempt) { attempt.trial == @trial and @flash_frames >= 3 }
  claim if result is some(attempt) { @suit == attempt.suit and @sighting == attempt.sighting }

  if @phase() != :answered { return none }
  Attempt { trial: @trial, suit: try @suit, sighting: try @sighting }
}

// How far the wobbling plate leans in this frame, in degrees. It tips one way and then the other,
// and is level again as the flash ends.
pub fn Round.swing(self) -> F64 {
  F64(@trial.tilt) * (tau * F64(@time_into_flash()) / F64(flash_time)).sin()
}

// Each plate on stage, and whether it's wobbling in this frame.
pub fn Round.poses(self) -> List<Pose> {
  claim result.count(pose => pose.is_wobbling) == if @phase() == :flashing { 1 } else { 0 }
  claim every pose in result {
    if pose.is_wobbling { pose.plate.spot == @trial.spot and pose.plate.seat is :main }
  }

  claim result.map(pose => pose.plate) == plates(@trial.crowding)

  is_flashing = @phase() == :flashing
  plates(@trial.crowding).map(plate => {
    Pose { plate, is_wobbling: is_flashing and plate.is_main_at(@trial.spot) }
  })
}

pub data Pose { plate: Plate, is_wobbling: Bool }
