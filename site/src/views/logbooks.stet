// The button that names the open logbook, and the dialog where the logbooks are kept.
import browser
import icons { Icon }
import uploads
import widgets/dialog
import ../desk
import ../onstage
import ../rules/logbook { Logbook }
import ../rules/names { Name, Player }
import ../rules/refusal { Refusal }
import ../rules/sending { from_file, to_file }
import ../storage/book { Book }
import ../storage/layout { Id }
import ../storage/shelf

type Step = listing | adding | renaming(id: Id, name: Name) | naming_file(Player)

// It's none while the dialog is closed.
var step: Step? = none
var refusal: Refusal? = none

fn go_to(step: Step?) {
  // A file that's slow to read mustn't open its logbook in the middle of something else.
  open_file.stop()
  @step = step
  @refusal = none
}

pub view LogbookButton() {
  <button
    class="small current"
    aria-label="Logbook: {desk.book.name}"
    aria-haspopup="dialog"
    on.click={
      onstage.interrupt()
      go_to(:listing)
    }
  >
    <Icon name={icons.book_open}/>
    <span>{desk.book.name}</span>
    <Icon name={icons.chevron_down}/>
  </button>
}

pub view LogbooksDialog() {
  current = @step else return

  <dialog.Dialog aria-label="Logbooks" on.close={go_to(none)}>
    match current {
      :listing => <Listing/>
      :adding => <Adding/>
      :naming_file(sent) => <NameForm
        title="Choose another name"
        accept="Add"
        on.name={add(value, sent.logbook)}
      >
        <p>"The file's logbook is called {sent.name}, and so is one that's already here."</p>
      </NameForm>
      :renaming(id, name) => <NameForm
        title="Rename {name}"
        accept="Rename"
        suggestion={Str(name)}
        on.name={rename(id, value)}
      />
    }
  </dialog.Dialog>
}

view Listing() {
  <div class="sheet">
    <h2>"Logbooks"</h2>
    <ul tabindex="-1">
      for book in shelf.books { <Entry book={book}/> }
    </ul>
    <Reason/>
    <div class="actions">
      <button on.click={if shelf.is_full { @refusal = :shelf_full } else { go_to(:adding) }}>
        <Icon name={icons.plus}/>
        "Add a logbook"
      </button>
      <uploads.FileButton
        accept=".json,application/json"
        multiple={false}
        on.files={for file in value { open_file(file) }}
      >
        <Icon name={icons.folder_open}/>
        "Open a file"
      </uploads.FileButton>
      <button disabled={desk.book.has_no_readable_copy()} on.click={save_file()}>
        <Icon name={icons.download}/>
        "Save as a file"
      </button>
      <button class="primary end" on.click={go_to(none)}>"Close"</button>
    </div>
  </div>
}

fn save_file() {
  name = "plates-at-the-edge-{Str(desk.book.name)}.json"
  Files.download(File([to_file(desk.book.player())], name, type: "application/json"))
}

action open_file(file: File) {
  restart if running

  @refusal = none
  text = await Files.read_text(file)
  sent = from_file(text else "") catch refused {
    @refusal = refused
    return
  }

  add(Str(sent.name), sent.logbook)
  if @refusal == :taken_name { go_to(:naming_file(sent)) }
}

view Entry(book: Book) {
  live is_open = book.id == desk.book.id

  <li>
    <button
      class="plain entry"
      aria-label="Open {book.name}"
      aria-current={@is_open}
      autofocus={@is_open}
      on.click={
        desk.open(book.id)
        go_to(none)
      }
    >
      <b>{book.name}</b>
      " "
      <small>{describe(book)}</small>
    </button>
    <button
      class="ghost icon"
      aria-label="Rename {book.name}"
      on.click={go_to(:renaming(book.id, book.name))}
    >
      <Icon name={icons.pencil}/>
    </button>
    <button
      class="ghost icon"
      aria-label="Delete {book.name}"
      on.click={await confirm_delete(book)}
    >
      <Icon name={icons.trash_2}/>
    </button>
  </li>
}

fn describe(book: Book) -> Text {
  logbook = book.logbook
  trials = logbook.attempts.size.with_noun("trial", "trials")
  if book.has_no_readable_copy() { return "trials that can't be read" }
  if logbook.is_rehearsing() { return "{trials}, and {logbook.rehearsed} of 8 in rehearsal" }
  "{trials}, at {logbook.tilt()}°"
}

view Adding() {
  var wants_to_borrow = false
  live borrowed = desk.logbook.lend_tilt()

  <NameForm
    title="A new logbook"
    accept="Add"
    on.name={add(value, if @wants_to_borrow { @borrowed else Logbook() } else { Logbook() })}
  >
    if @borrowed is some(blank) {
      <label>
        <input type="checkbox" checked={edit @wants_to_borrow}/>
        <span>"Borrow {desk.book.name}'s wobble of {blank.tilt()}°"</span>
      </label>
      <p>"Otherwise it tunes its own. Only logbooks with the same wobble can be compared."</p>
    } else {
      <p>
        "It tunes its own wobble, since {desk.book.name} hasn't finished rehearsing one to lend."
      </p>
    }
  </NameForm>
}

fn add(typed: Str, logbook: Logbook) {
  desk.add(typed, logbook) catch refused {
    @refusal = refused
    return
  }

  go_to(none)
}

fn rename(id: Id, typed: Str) {
  desk.rename(id, typed) catch refused {
    @refusal = refused
    return
  }

  go_to(:listing)
}

fn confirm_delete(book: Book) {
  @refusal = if shelf.books.size == 1 { Refusal.only_one } else { none }
  if @refusal is not none { return }
  is_sure = await dialog.confirm(
    "Delete {book.name}?",
    detail: "This logbook has {describe(book)}. It can't be brought back.",
    accept: "Delete",
    is_destructive: true,
  )

  if is_sure {
    desk.delete(book.id) catch refused { @refusal = refused }
  }
}

view NameForm(
  title: Str,
  accept: Str,
  suggestion: Str = "",
  on.name: Text,
  children: view() = view() {},
) {
  var typed = suggestion

  <form class="sheet" on.submit={on.name(@typed)}>
    <h2>{title}</h2>
    <label>"Name" <input autofocus autocomplete="off" dir="auto" value={edit @typed}/></label>
    children()
    <Reason/>
    <footer>
      <button type="button" on.click={go_to(:listing)}>"Cancel"</button>
      <button class="primary">{accept}</button>
    </footer>
  </form>
}

view Reason() {
  if @refusal is some(refused) { <p class="alert danger" role="alert">{refused.reason}</p> }
}
