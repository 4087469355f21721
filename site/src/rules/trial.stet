// One trial, and what the player said about it.
import json { Json }
import ./cards { Hand, Suit, Trick }
import ./plate { Crowding }
import ./spot { Spot }

// How far a wobbling plate tips each way, in degrees. The page calls this the wobble's size, or
// just the wobble. In the code's names, the size is always a tilt, and a wobble is only the motion.
pub type Tilt = Int where 3 <= it <= 36

pub data Trial {
  spot: Spot,
  crowding: Crowding,
  trick: Trick,
  hand: Hand,
  tilt: Tilt,
  is_rehearsal: Bool,
}

// A player who saw nothing can say so, and doesn't have to guess.
pub type Sighting = at(Spot) | unseen

pub data Attempt { trial: Trial, suit: Suit, sighting: Sighting }
pub Attempt is Json

// With the wrong suit, the player may have been looking at the plates, so nothing is learned.
pub type Outcome = caught | missed | wrong_suit

pub fn Attempt.outcome(self) -> Outcome {
  claim (result == :wrong_suit) == (@suit != @trial.hand.suit)
  claim (result == :caught) == (@suit == @trial.hand.suit and @sighting == :at(@trial.spot))

  if @suit != @trial.hand.suit { return :wrong_suit }
  if @sighting == :at(@trial.spot) { :caught } else { :missed }
}
