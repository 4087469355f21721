// The foot of the map's screen, where the maps can be saved or thrown away.
import browser
import icons { Icon }
import widgets/dialog
import widgets/toasts
import ../desk
import ../map/matchup { Matchup }
import ../paint/poster { paint_poster }
import ../rules/logbook { Logbook }
import ../rules/plate { Crowding }
import ../show

pub view Keepsakes(matchup: Matchup, is_blank: Bool, crowding: Crowding?) {
  <footer>
    <p>
      if not desk.logbook.is_rehearsing() { "Your plates tip by {desk.logbook.tilt()}°. " }
      "If that's too easy or too hard, start over and rehearse again. "
      "This is a toy, and not an eye test. Your trials stay in this browser, unless you send them."
    </p>
    <button
      disabled={is_blank and matchup is :tricks(_)}
      on.click={await save_poster(matchup, crowding)}
    >
      <Icon name={icons.download}/>
      "Save a poster"
    </button>
    <button disabled={desk.logbook == Logbook()} on.click={await confirm_start_over()}>
      <Icon name={icons.rotate_ccw}/>
      "Start over"
    </button>
  </footer>
}

fn save_poster(matchup: Matchup, crowding: Crowding?) {
  canvas = document.create_element("canvas")
  paint_poster(canvas, matchup, crowding)
  if await canvas.blob("image/png") is some(png) {
    Files.download(File([png], "plates-at-the-edge.png", type: "image/png"))
  } else {
    toasts.show("This browser couldn't make the picture.", kind: :error)
  }
}

fn confirm_start_over() {
  desk.catch_up()
  (id, name) = (copy desk.book.id, copy desk.book.name)
  trials = desk.logbook.attempts.size.with_noun("trial", "trials")
  is_sure = await dialog.confirm(
    "Start {name} over?",
    detail: "{name} has {trials}. This logbook's one-card and three-card maps both go, and a new "
      + "rehearsal will tune the wobble again. No other logbook changes.",
    accept: "Wipe the maps",
    is_destructive: true,
  )

  if is_sure and desk.start_over(id) { show.open(:theater) }
}
