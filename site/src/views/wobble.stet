// The control that shows the size of the open logbook's wobble, and chooses another.
import icons { Icon }
import widgets/floating { Placement }
import widgets/menus
import ../desk
import ../onstage
import ../rules/logbook { tilts }

pub view WobbleControl() {
  // The key closes the list if another tab deletes the logbook that it was opened for.
  <div class="wobble" key={desk.book.id}>
    if desk.logbook.can_choose_tilt() { <Choice/> } else { <Locked/> }
  </div>
}

// A select that had the focus would take the keys that go on with the show.
view Choice() {
  <menus.Menu
    class="small"
    aria-label="Wobble"
    aria-describedby="wobble-size"
    placement={Placement { align: :end }}
    disabled={onstage.is_in_trial}
  >
    view label() {
      <Reading/>
      <Icon name={icons.chevron_down}/>
    }
    for tilt in tilts {
      <menus.RadioItem
        checked={desk.logbook.fixed_tilt() == tilt}
        on.click={desk.choose_tilt(tilt)}
      >
        "{tilt}°"
      </menus.RadioItem>
    }
  </menus.Menu>
}

view Locked() {
  <menus.Popover
    class="small"
    aria-label="Wobble"
    aria-describedby="wobble-size"
    popup_label="Why the wobble is fixed"
    disabled={onstage.is_in_trial}
  >
    view label() {
      <Reading/>
      <Icon name={icons.lock}/>
    }
    <p>
      "This logbook has scored trials at {desk.logbook.tilt()}°, and its maps need one wobble "
      "throughout. To choose another size, add a logbook, or start over from Your map."
    </p>
  </menus.Popover>
}

view Reading() {
  "Wobble "
  <b id="wobble-size">
    if desk.logbook.fixed_tilt() is some(tilt) { "{tilt}°" } else { "Tuning" }
  </b>
}
