// The central trick: a hand of cards, and the one suit in it that the player has to name.
import json { Json }

pub table Suit | label: Str {
  spade        | "Spade"
  heart        | "Heart"
  club         | "Club"
  diamond      | "Diamond"
}

pub table Trick | label: Str    | question: Str {
  one_card      | "One card"    | "Which suit was it?"
  three_cards   | "Three cards" | "Which suit was the odd one out?"
}

pub type Place = first | second | third

// The three-card trick shows `suit` at `place`, and `decoy` in the other two places.
pub data Hand { suit: Suit, decoy: Suit, place: Place } where suit != decoy
pub Hand is Json

// The suits that are shown, in order.
pub fn Hand.cards(self, trick: Trick) -> List<Suit> {
  // The right answer is on just one card, and no other suit could be taken for the odd one out.
  claim result.count(card => card == @suit) == 1
  claim every other: Suit { other == @suit or result.count(card => card == other) != 1 }
  claim result.size == if trick == :one_card { 1 } else { 3 }

  if trick == :one_card { return [@suit] }
  match @place {
    :first => [@suit, @decoy, @decoy]
    :second => [@decoy, @suit, @decoy]
    :third => [@decoy, @decoy, @suit]
  }
}
