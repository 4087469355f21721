// Why a logbook can't be added, renamed or deleted, in the words that the page shows.

pub table Refusal | reason: Str {
  blank_name      | "A name needs at least one character that isn't a space."
  long_name       | "A name can have at most 20 characters."
  taken_name      | "Another logbook has that name."
  shelf_full      | "A browser holds at most twelve logbooks. Delete one to make room."
  no_room         | "This browser's storage has no room for it."
  no_access       | "This browser wouldn't change its storage."
  only_one        | "The only logbook can't be deleted."
  gone            | "That logbook was deleted in another tab."
}
