// The state of the show: the saved logbook, and the round that's on stage.
import random
import storage
import ./rules/cards { Suit }
import ./rules/logbook { Logbook }
import ./rules/planner { next_trial }
import ./rules/program { Part, next_part }
import ./rules/round { Round }
import ./rules/trial { Sighting }
import ./sound

// A round belongs to the logbook that it was planned from, so it ends if another tab changes that.
live saved = storage.slot("logbook", Logbook(), on.outside_change: clear_stage())

pub var round: Round? = none
var part_of_round = Part.rehearsal

pub live logbook = @saved.value
pub live phase = @round?.phase()
pub live is_playing = @round?.is_playing() else false
pub live is_in_trial = @is_playing or @phase == :asking
pub live attempt = @round?.attempt()

// A part stays on the playbill until its last verdict has been read.
pub live part = if @round is none { next_part(@logbook) } else { @part_of_round }
pub live is_part_over = @part != next_part(@logbook)

fn clear_stage() { @round = none }

pub fn go_on() {
  if @is_in_trial { return }
  if @is_part_over { clear_stage() } else { begin_round() }
}

fn begin_round() {
  @part_of_round = next_part(@logbook)
  var rng = random.new(Random.below(1 << 48))
  @round = Round(next_trial(@logbook, edit rng), rng.between(900, 1500))
}

pub fn advance(gap: Size) {
  if @is_playing and edit @round is some(round) { round.advance(gap) }
}

pub fn name_suit(suit: Suit) {
  if @phase != :asking { return }
  if edit @round is some(round) { round.name_suit(suit) }
  record_if_answered()
}

pub fn report(sighting: Sighting) {
  if @phase != :asking { return }
  if edit @round is some(round) { round.report(sighting) }
  record_if_answered()
}

fn record_if_answered() {
  answered = @attempt else return
  @saved.change(it => it.record(answered))
  sound.announce(answered.outcome())
}
