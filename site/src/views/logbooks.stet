// The button that names the open logbook, and the dialog where the logbooks are kept.
import icons { Icon }
import widgets/dialog
import ../rules/logbook { Logbook }
import ../rules/refusal { Refusal }
import ../shelf { Book }
import ../show

type Step = listing | adding

// It's none while the dialog is closed.
var step: Step? = none
var refusal: Refusal? = none

fn go_to(step: Step?) {
  @step = step
  @refusal = none
}

pub view LogbookButton() {
  <button
    class="small current"
    aria-label="Logbook: {show.book.name}"
    aria-haspopup="dialog"
    on.click={
      show.interrupt()
      go_to(:listing)
    }
  >
    <Icon name={icons.book_open}/>
    <span>{show.book.name}</span>
    <Icon name={icons.chevron_down}/>
  </button>
}

pub view LogbooksDialog() {
  current = @step else return

  <dialog.Dialog aria-label="Logbooks" on.close={go_to(none)}>
    match current {
      :listing => <Listing/>
      :adding => <Adding/>
    }
  </dialog.Dialog>
}

view Listing() {
  <div class="sheet">
    <h2>"Logbooks"</h2>
    <ul tabindex="-1">
      for book in shelf.books { <Entry book={book}/> }
    </ul>
    <Reason/>
    <div class="actions">
      <button on.click={if shelf.is_full { @refusal = :shelf_full } else { go_to(:adding) }}>
        <Icon name={icons.plus}/>
        "Add a logbook"
      </button>
      <button class="primary end" on.click={go_to(none)}>"Close"</button>
    </div>
  </div>
}

view Entry(book: Book) {
  live is_open = book.id == show.book.id

  <li>
    <button
      class="plain entry"
      aria-label="Open {book.name}"
      aria-current={@is_open}
      autofocus={@is_open}
      on.click={
        show.open_logbook(book.id)
        go_to(none)
      }
    >
      <b>{book.name}</b>
      " "
      <small>{describe(book)}</small>
    </button>
  </li>
}

fn describe(book: Book) -> Text {
  logbook = book.logbook
  trials = logbook.attempts.size.with_noun("trial", "trials")
  if book.is_unreadable and not book.is_unsaved { return "trials that can't be read" }
  if logbook.is_rehearsing() { return "{trials}, and {logbook.rehearsed} of 8 in rehearsal" }
  "{trials}, at {logbook.tilt()}°"
}

view Adding() {
  var wants_to_borrow = false
  live borrowed = show.logbook.lend_wobble()

  <NameForm
    title="A new logbook"
    accept="Add"
    on.name={add(value, if @wants_to_borrow { @borrowed else Logbook() } else { Logbook() })}
  >
    if @borrowed is some(blank) {
      <label>
        <input type="checkbox" checked={edit @wants_to_borrow}/>
        <span>"Borrow {show.book.name}'s wobble of {blank.tilt()}°"</span>
      </label>
      <p>"Otherwise it tunes its own. Only logbooks with the same wobble can be compared."</p>
    } else {
      <p>
        "It tunes its own wobble, since {show.book.name} hasn't finished rehearsing one to lend."
      </p>
    }
  </NameForm>
}

fn add(typed: Str, logbook: Logbook) {
  show.add_logbook(typed, logbook) catch refused {
    @refusal = refused
    return
  }

  go_to(none)
}

view NameForm(title: Str, accept: Str, on.name: Text, children: view()) {
  var typed = ""

  <form class="sheet" on.submit={on.name(@typed)}>
    <h2>{title}</h2>
    <label>"Name" <input autofocus autocomplete="off" value={edit @typed}/></label>
    children()
    <Reason/>
    <footer>
      <button type="button" on.click={go_to(:listing)}>"Cancel"</button>
      <button class="primary">{accept}</button>
    </footer>
  </form>
}

view Reason() {
  if @refusal is some(refused) { <p class="alert danger" role="alert">{refused.reason}</p> }
}
