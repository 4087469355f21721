import icons { Icon }
import widgets/dialog
import widgets/tabs
import widgets/toasts
import widgets/tooltips
import ./desk
import ./keys
import ./onstage
import ./rules/round { Round }
import ./show { Screen }
import ./sound
import ./storage/backups
import ./storage/recovery
import ./storage/shelf
import ./views/atlas { Atlas }
import ./views/help { Help }
import ./views/logbooks { LogbooksDialog }
import ./views/stage
import ./views/theater { Theater }

// These cover every handler and task on the page, including those that are added later.

// A logbook is wiped or deleted only after a yes.
claim before desk.start_over(_) { dialog.confirm returned true }
claim before shelf.delete(_) { dialog.confirm returned true }
claim never uses shelf.wipe except [desk.start_over]

// Only an answer adds a trial, and all that's saved goes through the shelf, where it's kept apart.
claim never uses shelf.record except [show.record_if_answered]

claim never uses Storage.set except [
  shelf.add,
  shelf.rename,
  shelf.delete,
  shelf.record,
  shelf.choose_tilt,
  shelf.wipe,
  shelf.save_waiting,
  recovery.put_back_all,
  backups.back_up,
  shelf.note_opened,
  sound.toggle,
]

// No choice of size goes around the check that it's between trials.
claim never uses shelf.choose_tilt except [desk.choose_tilt]

// Trials are begun and answered only by the show, which plans from the open logbook and records.
claim never uses onstage.begin except [show.begin_round]
claim never uses onstage.name_suit except [show.name_suit]
claim never uses onstage.report except [show.report]

// A round's clock moves only in the loop that paints it.
claim never uses Round.advance except [stage.animate]

// No sound gives away the moment of the flash.
claim never uses sound.play except [show.record_if_answered]

view Page() {
  if desk.is_ready { <Tent/> }
}

view Tent() {
  <div class="tent dark" on.keydown={keys.press(event)}>
    <Marquee/>
    <main>
      <tabs.Panel id="screens">
        match show.screen {
          :theater => <Theater/>
          :atlas => <Atlas/>
        }
      </tabs.Panel>
    </main>
    if keys.is_help_open { <Help/> }
    <LogbooksDialog/>
    <tooltips.Tooltips/>
    <dialog.ConfirmDialog/>
    <toasts.ToastList/>
  </div>
}

view Marquee() {
  <header class="marquee">
    <h1>"Plates " <em>"at the"</em> " Edge"</h1>
    <tabs.Tabs
      id="screens"
      aria-label="Screens"
      items={Screen.all}
      selected={show.screen}
      on.select={show.open(value)}
    >
      view label(screen) { {screen.label} }
    </tabs.Tabs>
    <button
      class="ghost icon"
      aria-label="Sound"
      aria-pressed={sound.is_on}
      on.click={sound.toggle()}
    >
      <Icon name={if sound.is_on { icons.volume_2 } else { icons.volume_x }}/>
    </button>
    <button class="ghost icon" aria-label="How it works" on.click={keys.open_help()}>
      <Icon name={icons.circle_help}/>
    </button>
  </header>
}
