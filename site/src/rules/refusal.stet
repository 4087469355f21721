// Why a logbook can't be added, renamed, deleted or opened from a file, in the page's words.

pub table Refusal     | reason: Str {
  blank_name          | "A name needs at least one character that isn't a space."
  long_name           | "A name can have at most 20 characters."
  taken_name          | "Another logbook has that name."
  shelf_full          | "A browser holds at most twelve logbooks. Delete one to make room."
  no_room             | "This browser's storage has no room for it."
  no_access           | "This browser wouldn't change its storage."
  only_one            | "The only logbook can't be deleted."
  gone                | "That logbook was deleted in another tab."
  not_a_logbook       | "That file isn't a logbook, or it's damaged."
  mixed_tilts         | "That file's trials have different wobbles, which play never gives."
  scored_rehearsal    | "That file has a rehearsal trial among its scored ones."
  unrehearsed         | "That file has scored trials before the end of its rehearsal."
  tricks_out_of_order | "That file's tricks are out of order, which play never gives."
}
