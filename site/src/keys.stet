// The keyboard. One list of commands feeds both the keys and the help.
import widgets/shortcuts { Command }
import ./onstage
import ./rules/cards { Suit }
import ./rules/point { Point }
import ./rules/spot { Spot, spot_toward }
import ./show

pub type Action = name_suit(Suit) | aim(Point) | saw_nothing | go_on | switch_screen | help

const answering: List<Command<Action>> = [
  Command { id: :name_suit(:spade), label: "Spade", keys: "1" },
  Command { id: :name_suit(:heart), label: "Heart", keys: "2" },
  Command { id: :name_suit(:club), label: "Club", keys: "3" },
  Command { id: :name_suit(:diamond), label: "Diamond", keys: "4" },
  Command { id: :saw_nothing, label: "I didn't see it", keys: "0" },
]

const aiming: List<Command<Action>> = [
  Command { id: :aim(Point { y: -1.0 }), label: "Aim up", keys: "up" },
  Command { id: :aim(Point { y: 1.0 }), label: "Aim down", keys: "down" },
  Command { id: :aim(Point { x: -1.0 }), label: "Aim left", keys: "left" },
  Command { id: :aim(Point { x: 1.0 }), label: "Aim right", keys: "right" },
]

const general: List<Command<Action>> = [
  Command { id: :go_on, label: "Next trial", keys: "n" },
  Command { id: :switch_screen, label: "The show or your map", keys: "m" },
  Command { id: :help, label: "How it works", keys: "?" },
]

pub const listed = answering + general

var listener = shortcuts.Listener()

// The plate that has the focus.
var aimed: Spot? = none

pub var is_help_open = false

task forget_aim {
  restart on onstage.phase

  @aimed = none
}

pub fn note_focus(spot: Spot?) { @aimed = spot }

pub fn plate_id(spot: Spot) -> HtmlName { "plate-{spot.ring.name}-{spot.direction.name}" }

pub fn open_help() {
  onstage.interrupt()
  @is_help_open = true
}

pub fn close_help() { @is_help_open = false }

pub fn press(event: KeyEvent) {
  // An Enter that's held a little too long on a plate would go on to press Next.
  if event.repeat and event.key == "Enter" { return event.prevent_default() }

  commands = if onstage.phase == :asking { answering + aiming + general } else { general }
  match (@listener.press(event, commands) else return) {
    :name_suit(suit) => show.name_suit(suit)
    :aim(heading) => aim(heading)
    :saw_nothing => show.report(:unseen)
    :go_on => if show.screen == :theater { show.go_on() } else { show.open(:theater) }
    :switch_screen => show.open(if show.screen == :theater { :atlas } else { :theater })
    :help => open_help()
  }
}

fn aim(heading: Point) {
  target = spot_toward(@aimed?.position() else Point {}, heading) else return
  Window.focus(plate_id(target))
}
