// The trial that's on stage, from its start until its verdict has been read.
import random
import ./rules/cards { Suit }
import ./rules/logbook { Logbook }
import ./rules/planner { next_trial }
import ./rules/program { Part, next_part }
import ./rules/round { Round }
import ./rules/trial { Sighting }
import ./storage/layout { Id }

// A round, with the logbook and the part of the evening that it was planned for.
pub data Staged { round: Round, played_for: Id, part: Part }

pub var staged: Staged? = none

pub live round = @staged?.round
pub live phase = @round?.phase()
pub live is_playing = @round?.is_playing() else false
pub live is_in_trial = @is_playing or @phase == :asking
pub live attempt = @round?.attempt()

pub fn begin(played_for: Id, logbook: Logbook) {
  var rng = random.new(Random.below(1 << 48))
  planned = Round(next_trial(logbook, edit rng), rng.between(900, 1500))
  @staged = Staged { round: planned, played_for, part: next_part(logbook) }
}

// If the trial hadn't been answered, it isn't scored.
pub fn clear() { @staged = none }

pub fn advance(gap: Size) {
  if @is_playing and edit @staged is some(staged) { staged.round.advance(gap) }
}

pub fn interrupt() {
  if edit @staged is some(staged) { staged.round.spoil() }
}

pub fn name_suit(suit: Suit) {
  if edit @staged is some(staged) { staged.round.name_suit(suit) }
}

pub fn report(sighting: Sighting) {
  if edit @staged is some(staged) { staged.round.report(sighting) }
}
