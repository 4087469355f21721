// What has gone wrong with the logbooks. These are in the page, since a toast could cover a plate.
import ../backups
import ../shelf
import ../show

pub view Notices() {
  if show.deleted_elsewhere is some(name) {
    <p role="alert">
      "{name} was deleted in another tab, so {show.book.name} is open now. "
      "A trial that hadn't been answered isn't scored."
    </p>
  }
  if shelf.is_unrestored {
    <p role="alert">
      "The browser stopped before it had saved the latest trials, and storage has no room to put them back. "
      "To keep them, make room and reload before you play on."
    </p>
  }
  for book in shelf.books {
    if book.is_unreadable and book.id == show.book.id {
      <p role="alert">"Your saved trials couldn't be read, so the show is starting afresh."</p>
    } else if book.is_unreadable {
      <p role="alert">"The trials that were saved for {book.name} couldn't be read."</p>
    }
    if book.is_unsaved {
      <p role="alert">
        "The latest changes to {book.name} couldn't be saved, and will be lost when this "
        "page closes. Storage may be full."
      </p>
    } else if shelf.needs_backups and backups.failed.has(book.id) {
      <p role="alert">
        "The latest changes to {book.name} couldn't be backed up, so a crash could lose them. "
        "Save as a file keeps these trials."
      </p>
    }
  }
}
