// The logbooks in this browser, as this tab knows them, and each change that can be made to one.
import json
import ../rules/logbook { Logbook }
import ../rules/names { settle_names, vet_name }
import ../rules/refusal { Refusal }
import ../rules/trial { Attempt, Tilt }
import ./backups
import ./book { Book }
import ./layout {
  Id, fresh_id, last_opened_key, name_key, owner_of, saved_ids, stamp_key, trials_key, unread_key,
}
import ./writes { Write, erase, write_all }

const most_books = 12

// They're in the order added, and there's always at least one.
pub var books = read_books([])

// With fewer trials than this, local storage itself reaches the disk within a minute.
pub live needs_backups = @books.sum(book => book.logbook.attempts.size) >= 500

pub live is_full = @books.size >= most_books

pub fn find(id: Str) -> Book? { @books.first_where(book => book.id == id) }

fn read_books(known: [Book]) -> List<Book> {
  ids = saved_ids()
  names = settle_names(ids.map(id => Storage.get(:local, name_key(id)) else ""))
  List.filled_by(ids.size, i => {
    saved_text = Storage.get(:local, trials_key(ids[i]))
    ours: read Book? = known.first_where(book => book.id == ids[i])
    match ours {
      some(book) => book.reconciled(names[i], saved_text)
      none => Book.from_saved(ids[i], names[i], saved_text)
    }
  })
}

pub fn read_again() { @books = read_books(@books) }

// Whether another tab has changed or deleted this logbook since it was read. A new name doesn't
// count.
pub fn is_outdated(book: Book) -> Bool {
  not saved_ids().has(book.id) or Storage.get(:local, trials_key(book.id)) != book.saved_text
}

pub fn add(typed: Str, logbook: Logbook) -> Id {
  claim if succeeds { old @books.size < 12 } else { identical(@books, old @books) }
  claim if succeeds {
    @books.size == old @books.size + 1
      and @books[..old @books.size] == old @books
      and @books[old @books.size].logbook == logbook
  }

  // All that it writes of another logbook is the name that the first already has.
  claim never uses Storage.set except [write_all, backups.note_change]
  claim before backups.note_change(noted) {
    every book in old @books { book.id != noted }
  }

  claim before write_all(writes) {
    every write in writes {
      (every book in old @books { owner_of(write.key) != book.id })
        or (write.key == name_key(old @books[0].id) and write.text == Str(old @books[0].name))
    }
  }

  if @is_full { fail Refusal.shelf_full }
  name = vet_name(typed, @books.map(book => book.name))
  id = fresh_id(@books.map(book => book.id))
  text = json.encode(logbook)

  // The name goes last, so that no other tab finds the logbook without its trials.
  var writes: List<Write> = [
    Write { key: trials_key(id), text },
    Write { key: name_key(id), text: Text(name) },
  ]
  first = copy @books[0]
  if Storage.get(:local, name_key(first.id)) is none {
    writes.insert(0, Write { key: name_key(first.id), text: Text(first.name) })
  }

  if not write_all(writes) { fail Refusal.no_room }
  backups.note_change(id)
  @books.push(Book { id, name, logbook, saved_text: text })
  id
}

pub fn rename(id: Id, typed: Str) {
  claim before Storage.set(_, key, _) {
    (key == name_key(id) or key == stamp_key(id)) and owner_of(key) == id
  }

  claim every book in old @books { book.id == id or @books.has(book) }
  claim if fails { identical(@books, old @books) }

  at = @books.find_where(book => book.id == id) else fail Refusal.gone
  name = vet_name(typed, @books.filter(book => book.id != id).map(book => book.name))
  if not Storage.set(:local, name_key(id), Str(name)) { fail Refusal.no_room }
  backups.note_change(id)
  @books[at].name = name
}

pub fn delete(id: Id) {
  claim before Storage.set(_, key, _) { owner_of(key) == id }
  claim every book in old @books { book.id == id or @books.has(book) }
  claim if fails { identical(@books, old @books) } else { not @books.is_empty() }

  if @books.all(book => book.id == id) { fail Refusal.only_one }
  if not Storage.set(:local, name_key(id), none) { fail Refusal.no_access }
  erase(id)
  if find(id) is not none { backups.note_change(id) }
  @books.retain(book => book.id != id)
}

pub fn record(id: Id, attempt: Attempt) {
  claim before Storage.set(_, key, _) { owner_of(key) == id }
  claim every book in old @books { book.id == id or @books.has(book) }

  edit book = @books.first_where(it => it.id == id) else return
  book.logbook.record(attempt)
  save_unless_outdated(edit book)
}

pub fn choose_tilt(id: Id, tilt: Tilt) {
  claim before Storage.set(_, key, _) { owner_of(key) == id }
  claim every book in old @books { book.id == id or @books.has(book) }
  claim @books.size == old @books.size
  claim every i in 0..@books.size {
    @books[i].logbook.attempts == (old @books)[i].logbook.attempts
      and @books[i].logbook.rehearsed == (old @books)[i].logbook.rehearsed
  }

  edit book = @books.first_where(it => it.id == id) else return
  if book.logbook.choose_tilt(tilt) { save_unless_outdated(edit book) }
}

// Changes that couldn't be saved earlier mustn't replace what another tab has saved since.
fn save_unless_outdated(edit book: Book) {
  if is_outdated(book) { book.saving = :overtaken } else { save(edit book) }
}

// Tries again all that there was no room for.
pub fn save_waiting() {
  claim @books.size == old @books.size
  claim every i in 0..@books.size { @books[i].logbook == (old @books)[i].logbook }

  backups.retry_failed()
  for at in 0..@books.size {
    invariant @books.size == old @books.size
    invariant every i in 0..@books.size { @books[i].logbook == (old @books)[i].logbook }

    edit book = @books[at]
    if book.saving != :no_room { continue }
    save_unless_outdated(edit book)
    if book.saving == :saved { book.saving = :saved_late }
  }
}

pub fn wipe(id: Id) {
  claim before Storage.set(_, key, _) { owner_of(key) == id }
  claim every book in old @books { book.id == id or @books.has(book) }

  edit book = @books.first_where(it => it.id == id) else return
  book.logbook = Logbook()
  save(edit book)
}

// If this fails, the show goes on, and the changes wait for room.
fn save(edit book: Book) {
  text = json.encode(book.logbook)
  var writes = List<Write>()
  writes.push(Write { key: trials_key(book.id), text })
  if book.is_unreadable and book.saved_text is some(damaged) {
    writes.push(Write { key: unread_key(book.id), text: damaged })
  }

  book.saving = if write_all(writes) { :saved } else { :no_room }
  if book.is_unsaved() { return }
  backups.note_change(book.id)
  book.saved_text = text
  book.is_unreadable = false
}

pub fn last_opened() -> Id {
  (find(Storage.get(:local, last_opened_key) else "") else @books[0]).id
}

// If there's no room for this, the next visit just opens another logbook.
pub fn note_opened(id: Id) { _ = Storage.set(:local, last_opened_key, id) }
