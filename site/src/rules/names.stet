// What a logbook may be called.
import unicode
import ./direction { set_apart }
import ./logbook { Logbook }
import ./refusal { Refusal }

// In a string, a name is set apart from the words around it. `Str(name)` is the name as it was
// typed, which is for saving and comparing.
pub type Name = distinct Text where 1 <= Str(it).char_count() <= 20

pub Name is Shown {
  fn text(self) -> Text { set_apart(Str(self)) }
}

pub data Player { name: Name, logbook: Logbook }

pub fn are_alike(one: Str, other: Str) -> Bool { one.lower_ascii() == other.lower_ascii() }

// `others` are the names of all the other logbooks.
pub fn vet_name(typed: Str, others: [Name]) -> Name {
  spec trimmed = unicode.trim(typed)
  spec is_free = every other in others { Str(other).lower_ascii() != trimmed.lower_ascii() }
  claim succeeds == (1 <= trimmed.char_count() <= 20 and is_free)
  claim if succeeds { Str(result) == trimmed }

  text = unicode.trim(typed)
  name = Name.of(text)
    else fail if text.is_empty() { Refusal.blank_name } else { Refusal.long_name }
  if others.any(other => are_alike(Str(other), text)) { fail Refusal.taken_name }
  name
}

// The names to show for those that were saved. One that's missing or damaged, or that two tabs
// chose at the same moment, gives way to the first of "Player 1", "Player 2" and so on that's free.
pub fn settle_names(saved: [Text]) -> List<Name> {
  claim result.size == saved.size
  claim every later in 0..result.size {
    every earlier in 0..later { not are_alike(Str(result[earlier]), Str(result[later])) }
  }

  var names = List<Name>()
  for text in saved {
    var name = Name.of(unicode.trim(text)), number = 0
    loop {
      if name is some(free) and not names.any(other => are_alike(Str(other), Str(free))) {
        names.push(free)
        break
      }

      number += 1
      stand_in = "Player {number}"
      name = if saved.any(other => are_alike(other, stand_in)) { none } else { Name.of(stand_in) }
    }
  }

  names
}
