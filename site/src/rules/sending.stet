// A logbook as a file, to open in another browser.
import json { Json }
import ./logbook { Logbook, Rehearsed, follows_the_program }
import ./names { Player, vet_name }
import ./refusal { Refusal }
import ./trial { Attempt, Tilt }

type Format = plates_at_the_edge_logbook

// Only what older files lack has a default, so that no other JSON is taken for a blank logbook.
data Sent {
  format: Format,
  name: Text,
  tilt: Tilt,
  is_borrowed: Bool,
  is_chosen: Bool = false,
  rehearsed: Rehearsed,
  attempts: List<Attempt>,
}

Sent is Json { is_saved = true }

pub fn to_file(player: Player) -> Text {
  logbook = player.logbook
  json.encode(Sent {
    format: :plates_at_the_edge_logbook,
    name: Text(player.name),
    tilt: logbook.tilt(),
    is_borrowed: logbook.tilt_source() == :borrowed,
    is_chosen: logbook.tilt_source() == :chosen,
    rehearsed: logbook.rehearsed,
    attempts: logbook.attempts,
  })
}

pub fn from_file(text: Str) -> Player {
  claim if succeeds {
    follows_the_program(result.logbook.tilt(), result.logbook.rehearsed, result.logbook.attempts)
  }

  sent = json.try_decode<Sent>(text) else fail Refusal.not_a_logbook
  name = vet_name(sent.name, []) catch _ { fail Refusal.not_a_logbook }
  Player {
    name,
    logbook: Logbook.assemble(
      sent.tilt, sent.is_borrowed, sent.is_chosen, sent.rehearsed, sent.attempts,
    ),
  }
}
