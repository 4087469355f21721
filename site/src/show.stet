// The state of the show: the open logbook, the screen, and the round that's on stage.
import random
import storage
import ./rules/cards { Suit }
import ./rules/logbook { Logbook }
import ./rules/names { Name }
import ./rules/planner { next_trial }
import ./rules/program { Part, next_part }
import ./rules/round { Round }
import ./rules/trial { Sighting, Tilt }
import ./storage/layout { Id, id_prefix }
import ./storage/recovery
import ./storage/shelf
import ./sound

pub table Screen | label: Str {
  theater        | "The show"
  atlas          | "Your map"
}

pub var screen = Screen.theater
pub var round: Round? = none
var part_of_round = Part.rehearsal

// Each tab has its own open logbook.
var open_id = shelf.last_opened()
var logbook_of_round: Id? = none
pub var deleted_elsewhere: Name? = none

live other_tabs = storage.watch(id_prefix, on.outside_change: hear_other_tab())

pub live book = shelf.find(@open_id) else panic("a deleted logbook is closed at once")
pub live logbook = @book.logbook
pub live phase = @round?.phase()
pub live is_playing = @round?.is_playing() else false
pub live is_in_trial = @is_playing or @phase == :asking
pub live attempt = @round?.attempt()

// A part stays on the playbill until its last verdict has been read.
pub live part = if @round is none { next_part(@logbook) } else { @part_of_round }
pub live is_part_over = @part != next_part(@logbook)

// Nothing is shown until what a crash took is back, since a save would replace its backup.
pub var is_ready = false

task get_ready {
  await recovery.recover()
  shelf.read_again()
  @open_id = shelf.last_opened()
  @is_ready = true
}

fn clear_stage() { @round = none }

// Leaving the stage ends the round that's on it. If it hadn't been answered, it isn't scored.
pub fn open(chosen: Screen) {
  if chosen != @screen { clear_stage() }
  @screen = chosen
}

// A round belongs to the logbook that it was planned from, so it ends if another tab changes that.
// Any other logbook can wait, since reading a long one would stall the flash.
action hear_other_tab() {
  restart if running

  if shelf.is_outdated(@book) and not @book.is_unsaved() { clear_stage() }

  // A hidden tab gets no frames, so its trial wouldn't end, and has no flash to stall.
  while @is_playing and Window.is_visible() { await sleep(100ms) }
  catch_up()
  shelf.save_waiting()
}

// A frozen tab hears nothing, so this also comes before each change.
pub fn catch_up() {
  name = copy @book.name
  shelf.read_again()
  if shelf.find(@open_id) is none {
    switch_to(shelf.books[0].id)
    @deleted_elsewhere = name
  }
}

fn switch_to(id: Id) {
  claim @open_id == id and (id == old @open_id or @round is none)

  if id != @open_id { clear_stage() }
  @open_id = id
  @deleted_elsewhere = none
  shelf.note_opened(id)
}

pub fn open_logbook(id: Id) {
  catch_up()
  if shelf.find(id) is not none { switch_to(id) }
}

pub fn add_logbook(typed: Str, logbook: Logbook) {
  catch_up()
  switch_to(shelf.add(typed, logbook))
}

pub fn rename_logbook(id: Id, typed: Str) {
  catch_up()
  shelf.rename(id, typed)
}

pub fn delete_logbook(id: Id) {
  claim before shelf.delete(deleted) { deleted == id }

  catch_up()
  shelf.delete(id)
  if id == @open_id { switch_to(shelf.books[0].id) }
  shelf.save_waiting()
}

// Another tab may have deleted this logbook, and opened the next, while the question was up.
pub fn start_over(id: Id) {
  claim before shelf.wipe(wiped) { wiped == id }

  catch_up()
  if id != @open_id { return }
  shelf.wipe(id)
  shelf.save_waiting()
  clear_stage()
  @screen = :theater
}

pub fn choose_tilt(tilt: Tilt) {
  claim before shelf.choose_tilt(id, chosen) { id == old @open_id and chosen == tilt }
  claim if old @is_in_trial { shelf.choose_tilt never called }
  claim begin_round never called

  if @is_in_trial { return }
  chosen_for = copy @open_id
  catch_up()
  shelf.choose_tilt(chosen_for, tilt)
}

// What the button at center stage does now.
pub table Cue   | label: Str {
  begin         | "Begin"
  next          | "Next"
  retry         | "Try again"
  end_rehearsal | "Continue"
  end_act       | "See map"
}

pub live cue: Cue? = match @phase {
  none => :begin
  some(:spoiled) => :retry
  some(:answered) if not @is_part_over => :next
  some(:answered) => if @part == :rehearsal { :end_rehearsal } else { :end_act }
  else => none
}

pub fn go_on() {
  due = @cue else return
  match due {
    :begin | :next | :retry => begin_round()
    :end_rehearsal => clear_stage()
    :end_act => open(:atlas)
  }
}

fn begin_round() {
  claim @logbook_of_round == @open_id
  claim if @logbook.fixed_tilt() is some(shown) { @round?.trial.tilt == shown }

  // A plate that has been scrolled out of view couldn't be caught.
  Window.scroll_into_view("scene")

  // A control that kept the focus, such as the tabs, would take the keys that answer the trial.
  Window.focus("scene")
  @deleted_elsewhere = none
  @logbook_of_round = @open_id
  @part_of_round = next_part(@logbook)
  var rng = random.new(Random.below(1 << 48))
  @round = Round(next_trial(@logbook, edit rng), rng.between(900, 1500))
}

pub fn advance(gap: Size) {
  if @is_playing and edit @round is some(round) { round.advance(gap) }
}

pub fn interrupt() {
  if edit @round is some(round) { round.spoil() }
}

pub fn name_suit(suit: Suit) {
  if @phase != :asking { return }
  if edit @round is some(round) { round.name_suit(suit) }
  record_if_answered()
}

pub fn report(sighting: Sighting) {
  if @phase != :asking { return }
  if edit @round is some(round) { round.report(sighting) }
  record_if_answered()
}

fn record_if_answered() {
  claim before shelf.record(id, _) { old @logbook_of_round == id }

  answered = @attempt else return
  played_for = @logbook_of_round else return
  catch_up()
  if played_for != @open_id { return }
  shelf.record(played_for, answered)
  sound.announce(answered.outcome())
}
