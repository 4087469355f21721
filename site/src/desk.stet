// The logbook that this tab has open, and the changes that a player makes to the logbooks. This is
// also where a tab keeps up with the others.
import storage
import ./onstage
import ./rules/logbook { Logbook }
import ./rules/names { Name }
import ./rules/trial { Tilt }
import ./storage/layout { Id, id_prefix }
import ./storage/recovery
import ./storage/shelf

pub var open_id = shelf.last_opened()

pub live book = shelf.find(@open_id) else panic("a deleted logbook is closed at once")
pub live logbook = @book.logbook

// The logbook that was open here until another tab deleted it, for as long as the page says so.
pub var deleted_elsewhere: Name? = none

// Nothing is shown until what a crash took is back, since a save would replace its backup.
pub var is_ready = false

task get_ready {
  await recovery.recover()
  shelf.read_again()
  @open_id = shelf.last_opened()
  @is_ready = true
}

live other_tabs = storage.watch(id_prefix, on.outside_change: hear_other_tab())

// A round belongs to the logbook that it was planned from, so it ends if another tab changes that.
// Any other logbook can wait, since reading a long one would stall the flash.
action hear_other_tab() {
  restart if running

  if shelf.is_outdated(@book) and not @book.is_unsaved() { onstage.clear() }

  // A hidden tab gets no frames, so its trial wouldn't end, and has no flash to stall.
  while onstage.is_playing and Window.is_visible() { await sleep(100ms) }
  catch_up()
  shelf.save_waiting()
}

// A frozen tab hears nothing, so this also comes before each change.
pub fn catch_up() {
  name = copy @book.name
  shelf.read_again()
  if shelf.find(@open_id) is none {
    switch_to(shelf.books[0].id)
    @deleted_elsewhere = name
  }
}

fn switch_to(id: Id) {
  claim @open_id == id and (id == old @open_id or onstage.staged is none)

  if id != @open_id { onstage.clear() }
  @open_id = id
  @deleted_elsewhere = none
  shelf.note_opened(id)
}

pub fn dismiss_notice() { @deleted_elsewhere = none }

pub fn open(id: Id) {
  catch_up()
  if shelf.find(id) is not none { switch_to(id) }
}

pub fn add(typed: Str, logbook: Logbook) {
  catch_up()
  switch_to(shelf.add(typed, logbook))
}

pub fn rename(id: Id, typed: Str) {
  catch_up()
  shelf.rename(id, typed)
}

pub fn delete(id: Id) {
  claim before shelf.delete(deleted) { deleted == id }

  catch_up()
  shelf.delete(id)
  if id == @open_id { switch_to(shelf.books[0].id) }
  shelf.save_waiting()
}

// Another tab may have deleted this logbook, and opened the next, while the question was up.
// Then nothing is wiped, and this returns false.
pub fn start_over(id: Id) -> Bool {
  claim before shelf.wipe(wiped) { wiped == id }

  catch_up()
  if id != @open_id { return false }
  shelf.wipe(id)
  shelf.save_waiting()
  onstage.clear()
  true
}

pub fn choose_tilt(tilt: Tilt) {
  claim before shelf.choose_tilt(id, chosen) { id == old @open_id and chosen == tilt }
  claim if old onstage.is_in_trial { shelf.choose_tilt never called }
  claim onstage.begin never called

  if onstage.is_in_trial { return }
  chosen_for = copy @open_id
  catch_up()
  shelf.choose_tilt(chosen_for, tilt)
}
