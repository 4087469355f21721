// Runs the show: which screen is up, what comes next, and each trial from Begin to its record.
import ./desk
import ./onstage
import ./rules/cards { Suit }
import ./rules/program { next_part }
import ./rules/trial { Sighting }
import ./sound
import ./storage/shelf

pub table Screen | label: Str {
  theater        | "The show"
  atlas          | "Your map"
}

pub var screen = Screen.theater

// A part stays on the playbill until its last verdict has been read.
pub live part = onstage.staged?.part else next_part(desk.logbook)
pub live is_part_over = @part != next_part(desk.logbook)

// Leaving the stage ends the round that's on it.
pub fn open(chosen: Screen) {
  if chosen != @screen { onstage.clear() }
  @screen = chosen
}

// What the button at center stage does now.
pub table Cue   | label: Str {
  begin         | "Begin"
  next          | "Next"
  retry         | "Try again"
  end_rehearsal | "Continue"
  end_act       | "See map"
}

pub live cue: Cue? = match onstage.phase {
  none => :begin
  some(:spoiled) => :retry
  some(:answered) if not @is_part_over => :next
  some(:answered) => if @part == :rehearsal { :end_rehearsal } else { :end_act }
  else => none
}

pub fn go_on() {
  due = @cue else return
  match due {
    :begin | :next | :retry => begin_round()
    :end_rehearsal => onstage.clear()
    :end_act => open(:atlas)
  }
}

fn begin_round() {
  claim onstage.staged?.played_for == desk.open_id
  claim if desk.logbook.fixed_tilt() is some(shown) { onstage.round?.trial.tilt == shown }

  // A plate that has been scrolled out of view couldn't be caught.
  Window.scroll_into_view("scene")

  // A control that kept the focus, such as the tabs, would take the keys that answer the trial.
  Window.focus("scene")
  desk.dismiss_notice()
  onstage.begin(desk.open_id, desk.logbook)
}

pub fn name_suit(suit: Suit) {
  if onstage.phase != :asking { return }
  onstage.name_suit(suit)
  record_if_answered()
}

pub fn report(sighting: Sighting) {
  if onstage.phase != :asking { return }
  onstage.report(sighting)
  record_if_answered()
}

fn record_if_answered() {
  claim before shelf.record(id, _) { (old onstage.staged)?.played_for == id }

  answered = onstage.attempt else return
  played_for = copy onstage.staged?.played_for else return
  desk.catch_up()
  if played_for != desk.open_id { return }
  shelf.record(played_for, answered)
  sound.announce(answered.outcome())
}
