// The parts of the evening, and how far the player is through each.
import ./cards { Trick }
import ./logbook { Logbook, act_length, rehearsal_length, trick_of_act }

pub type Part = rehearsal | act(Size)

// The part that the next trial belongs to.
pub fn next_part(logbook: Logbook) -> Part {
  if logbook.is_rehearsing() { :rehearsal } else { :act(logbook.act()) }
}

pub fn Part.title(self) -> Text {
  :act(act) = self else return "Rehearsal"
  "Act {act + 1}"
}

pub fn Part.trick(self) -> Trick {
  :act(act) = self else return :one_card
  trick_of_act(act)
}

pub fn Part.length(self) -> Int {
  if self == :rehearsal { rehearsal_length } else { act_length }
}

pub fn Part.trials_done(self, logbook: Logbook) -> Int {
  :act(act) = self else return logbook.rehearsed
  logbook.attempts_in_act(act).size
}
