// What has gone wrong with the logbooks. These are in the page, since a toast could cover a plate.
import ../desk
import ../storage/backups
import ../storage/book { Book }
import ../storage/recovery
import ../storage/shelf

pub view Notices() {
  if desk.deleted_elsewhere is some(name) {
    <p role="alert">
      "{name} was deleted in another tab, so {desk.book.name} is open now. "
      "A trial that hadn't been answered isn't scored."
    </p>
  }
  if recovery.is_incomplete {
    <p role="alert">
      "The browser stopped before it had saved the latest changes, and they couldn't be put back. "
      "If storage is full, make room and reload before you play on."
    </p>
  }
  for book in shelf.books {
    if book.is_unreadable and book.id == desk.book.id {
      <p role="alert">"Your saved trials couldn't be read, so the show is starting afresh."</p>
    } else if book.is_unreadable {
      <p role="alert">"The trials that were saved for {book.name} couldn't be read."</p>
    }
    if risk_to(book) is some(risk) {
      <p role="alert">
        "{risk} Save as a file keeps these trials"
        if book.id == desk.book.id { "." } else { ", once {book.name} is open." }
      </p>
    }
  }
}

fn risk_to(book: Book) -> Text? {
  lost = "couldn't be saved, and will be lost when this page closes."
  match book.saving {
    :no_room => "The latest changes to {book.name} {lost} Storage may be full."
    :overtaken => "Another tab has changed {book.name}, so this tab's latest changes {lost}"
    :saved | :saved_late => {
      if not (shelf.needs_backups and backups.failed.has(book.id)) { return none }
      "The latest changes to {book.name} couldn't be backed up, so a crash could lose them."
    }
  }
}
