// A tab's copy of one logbook, and whose copy wins when storage has another.
import json
import ../rules/logbook { Logbook }
import ../rules/names { Name, Player }
import ./layout { Id }

// How this tab's changes to a logbook stand. Those that waited for room are `saved_late`, and those
// that can't be saved because another tab has saved its own are `overtaken`.
pub type Saving = saved | saved_late | no_room | overtaken

pub data Book {
  key id: Id,
  name: Name,
  logbook: Logbook,
  // What storage held when this tab last read or saved the logbook.
  saved_text: Text?,
  is_unreadable: Bool = false,
  saving: Saving = :saved,
}

// A logbook that has never been saved is blank, and one that can't be read starts afresh.
pub fn Book.from_saved(id: Id, name: Name, take saved_text: Text?) -> Book {
  found = if saved_text is some(text) { json.try_decode<Logbook>(text) } else { Logbook() }
  Book { id, name, logbook: found else Logbook(), saved_text, is_unreadable: found is none }
}

pub fn Book.is_unsaved(self) -> Bool { @saving is :no_room | :overtaken }

// Its save is damaged, and this tab holds nothing that has been played since.
pub fn Book.has_no_readable_copy(self) -> Bool { @is_unreadable and not @is_unsaved() }

pub fn Book.player(self) -> Player { Player { name: @name, logbook: @logbook } }

// Settles whether this tab goes on with its own copy, or takes the one that storage has now. The
// name is always storage's.
pub fn Book.reconciled(self, name: Name, take saved_text: Text?) -> Book {
  is_same = @saved_text == saved_text

  // Trials that couldn't be saved are never given up for what's in storage.
  if @is_unsaved() {
    return Book { ..self, name, saving: if is_same { :no_room } else { :overtaken } }
  }

  // A long logbook is slow to read, so it's read only if it has changed.
  if is_same { return Book { ..self, name } }
  theirs = Book.from_saved(@id, name, saved_text)
  if @lost_race_to(theirs.logbook) { Book { ..self, name, saving: :overtaken } } else { theirs }
}

// Two tabs that wait for room get it at the same moment, so one's save may replace the other's. A
// save that starts over, or that has this tab's trials too, is just a later change.
fn Book.lost_race_to(self, theirs: Logbook) -> Bool {
  @saving == :saved_late and theirs != Logbook() and not theirs.follows_from(@logbook)
}
