// The state of the show: the saved logbook, the screen, and the round that's on stage.
import random
import storage
import ./rules/cards { Suit }
import ./rules/logbook { Logbook }
import ./rules/planner { next_trial }
import ./rules/program { Part, next_part }
import ./rules/round { Round }
import ./rules/trial { Sighting }
import ./sound

// A round belongs to the logbook that it was planned from, so it ends if another tab changes that.
live saved = storage.slot("logbook", Logbook(), on.outside_change: clear_stage())

pub table Screen | label: Str {
  theater        | "The show"
  atlas          | "Your map"
}

pub var screen = Screen.theater
pub var round: Round? = none
var part_of_round = Part.rehearsal

pub live logbook = @saved.value
pub live is_save_unreadable = @saved.is_unreadable
pub live phase = @round?.phase()
pub live is_playing = @round?.is_playing() else false
pub live is_in_trial = @is_playing or @phase == :asking
pub live attempt = @round?.attempt()

// A part stays on the playbill until its last verdict has been read.
pub live part = if @round is none { next_part(@logbook) } else { @part_of_round }
pub live is_part_over = @part != next_part(@logbook)

fn clear_stage() { @round = none }

// Leaving the stage ends the round that's on it. If it hadn't been answered, it isn't scored.
pub fn open(chosen: Screen) {
  if chosen != @screen { clear_stage() }
  @screen = chosen
}

pub fn start_over() {
  @saved.set(Logbook())
  clear_stage()
  @screen = :theater
}

// What the button at center stage does now.
pub table Cue   | label: Str {
  begin         | "Begin"
  next          | "Next"
  retry         | "Try again"
  end_rehearsal | "Continue"
  end_act       | "See map"
}

pub live cue: Cue? = match @phase {
  none => :begin
  some(:spoiled) => :retry
  some(:answered) if not @is_part_over => :next
  some(:answered) => if @part == :rehearsal { :end_rehearsal } else { :end_act }
  else => none
}

pub fn go_on() {
  due = @cue else return
  match due {
    :begin | :next | :retry => begin_round()
    :end_rehearsal => clear_stage()
    :end_act => open(:atlas)
  }
}

fn begin_round() {
  // A plate that has been scrolled out of view couldn't be caught.
  Window.scroll_into_view("scene")

  // A control that kept the focus, such as the tabs, would take the keys that answer the trial.
  Window.focus("scene")
  @part_of_round = next_part(@logbook)
  var rng = random.new(Random.below(1 << 48))
  @round = Round(next_trial(@logbook, edit rng), rng.between(900, 1500))
}

pub fn advance(gap: Size) {
  if @is_playing and edit @round is some(round) { round.advance(gap) }
}

pub fn interrupt() {
  if edit @round is some(round) { round.spoil() }
}

pub fn name_suit(suit: Suit) {
  if @phase != :asking { return }
  if edit @round is some(round) { round.name_suit(suit) }
  record_if_answered()
}

pub fn report(sighting: Sighting) {
  if @phase != :asking { return }
  if edit @round is some(round) { round.report(sighting) }
  record_if_answered()
}

fn record_if_answered() {
  answered = @attempt else return
  @saved.change(it => it.record(answered))
  sound.announce(answered.outcome())
}
