// The state of the show: the open logbook, the screen, and the round that's on stage.
import storage
import ./onstage
import ./rules/cards { Suit }
import ./rules/logbook { Logbook }
import ./rules/names { Name }
import ./rules/program { next_part }
import ./rules/trial { Sighting, Tilt }
import ./storage/layout { Id, id_prefix }
import ./storage/recovery
import ./storage/shelf
import ./sound

pub table Screen | label: Str {
  theater        | "The show"
  atlas          | "Your map"
}

pub var screen = Screen.theater

// Each tab has its own open logbook.
var open_id = shelf.last_opened()
pub var deleted_elsewhere: Name? = none

live other_tabs = storage.watch(id_prefix, on.outside_change: hear_other_tab())

pub live book = shelf.find(@open_id) else panic("a deleted logbook is closed at once")
pub live logbook = @book.logbook

// A part stays on the playbill until its last verdict has been read.
pub live part = onstage.staged?.part else next_part(@logbook)
pub live is_part_over = @part != next_part(@logbook)

// Nothing is shown until what a crash took is back, since a save would replace its backup.
pub var is_ready = false

task get_ready {
  await recovery.recover()
  shelf.read_again()
  @open_id = shelf.last_opened()
  @is_ready = true
}

// Leaving the stage ends the round that's on it.
pub fn open(chosen: Screen) {
  if chosen != @screen { onstage.clear() }
  @screen = chosen
}

// A round belongs to the logbook that it was planned from, so it ends if another tab changes that.
// Any other logbook can wait, since reading a long one would stall the flash.
action hear_other_tab() {
  restart if running

  if shelf.is_outdated(@book) and not @book.is_unsaved() { onstage.clear() }

  // A hidden tab gets no frames, so its trial wouldn't end, and has no flash to stall.
  while onstage.is_playing and Window.is_visible() { await sleep(100ms) }
  catch_up()
  shelf.save_waiting()
}

// A frozen tab hears nothing, so this also comes before each change.
pub fn catch_up() {
  name = copy @book.name
  shelf.read_again()
  if shelf.find(@open_id) is none {
    switch_to(shelf.books[0].id)
    @deleted_elsewhere = name
  }
}

fn switch_to(id: Id) {
  claim @open_id == id and (id == old @open_id or onstage.staged is none)

  if id != @open_id { onstage.clear() }
  @open_id = id
  @deleted_elsewhere = none
  shelf.note_opened(id)
}

pub fn open_logbook(id: Id) {
  catch_up()
  if shelf.find(id) is not none { switch_to(id) }
}

pub fn add_logbook(typed: Str, logbook: Logbook) {
  catch_up()
  switch_to(shelf.add(typed, logbook))
}

pub fn rename_logbook(id: Id, typed: Str) {
  catch_up()
  shelf.rename(id, typed)
}

pub fn delete_logbook(id: Id) {
  claim before shelf.delete(deleted) { deleted == id }

  catch_up()
  shelf.delete(id)
  if id == @open_id { switch_to(shelf.books[0].id) }
  shelf.save_waiting()
}

// Another tab may have deleted this logbook, and opened the next, while the question was up.
pub fn start_over(id: Id) {
  claim before shelf.wipe(wiped) { wiped == id }

  catch_up()
  if id != @open_id { return }
  shelf.wipe(id)
  shelf.save_waiting()
  onstage.clear()
  @screen = :theater
}

pub fn choose_tilt(tilt: Tilt) {
  claim before shelf.choose_tilt(id, chosen) { id == old @open_id and chosen == tilt }
  claim if old onstage.is_in_trial { shelf.choose_tilt never called }
  claim onstage.begin never called

  if onstage.is_in_trial { return }
  chosen_for = copy @open_id
  catch_up()
  shelf.choose_tilt(chosen_for, tilt)
}

// What the button at center stage does now.
pub table Cue   | label: Str {
  begin         | "Begin"
  next          | "Next"
  retry         | "Try again"
  end_rehearsal | "Continue"
  end_act       | "See map"
}

pub live cue: Cue? = match onstage.phase {
  none => :begin
  some(:spoiled) => :retry
  some(:answered) if not @is_part_over => :next
  some(:answered) => if @part == :rehearsal { :end_rehearsal } else { :end_act }
  else => none
}

pub fn go_on() {
  due = @cue else return
  match due {
    :begin | :next | :retry => begin_round()
    :end_rehearsal => onstage.clear()
    :end_act => open(:atlas)
  }
}

fn begin_round() {
  claim onstage.staged?.played_for == @open_id
  claim if @logbook.fixed_tilt() is some(shown) { onstage.round?.trial.tilt == shown }

  // A plate that has been scrolled out of view couldn't be caught.
  Window.scroll_into_view("scene")

  // A control that kept the focus, such as the tabs, would take the keys that answer the trial.
  Window.focus("scene")
  @deleted_elsewhere = none
  onstage.begin(@open_id, @logbook)
}

pub fn name_suit(suit: Suit) {
  if onstage.phase != :asking { return }
  onstage.name_suit(suit)
  record_if_answered()
}

pub fn report(sighting: Sighting) {
  if onstage.phase != :asking { return }
  onstage.report(sighting)
  record_if_answered()
}

fn record_if_answered() {
  claim before shelf.record(id, _) { (old onstage.staged)?.played_for == id }

  answered = onstage.attempt else return
  played_for = copy onstage.staged?.played_for else return
  catch_up()
  if played_for != @open_id { return }
  shelf.record(played_for, answered)
  sound.announce(answered.outcome())
}
