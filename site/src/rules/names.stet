// What a logbook may be called.
import unicode

pub type Name = Text where 1 <= it.char_count() <= 20

pub fn are_alike(one: Str, other: Str) -> Bool { one.lower_ascii() == other.lower_ascii() }

// The names to show for those that were saved. One that's missing or damaged, or that two tabs
// chose at the same moment, gives way to the first of "Player 1", "Player 2" and so on that's free.
pub fn settle_names(saved: [Text]) -> List<Name> {
  claim result.size == saved.size
  claim every later in 0..result.size {
    every earlier in 0..later { not are_alike(result[earlier], result[later]) }
  }

  var names = List<Name>()
  for text in saved {
    var name = Name.of(unicode.trim(text)), number = 0
    loop {
      if name is some(free) and not names.any(other => are_alike(other, free)) {
        names.push(free)
        break
      }

      number += 1
      stand_in = "Player {number}"
      name = if saved.any(other => are_alike(other, stand_in)) { none } else { Name.of(stand_in) }
    }
  }

  names
}
