// Where the logbooks are kept. Each has keys of its own, so one that's damaged can't harm the
// others, and two tabs that save different logbooks can't undo each other's work. A slot can't do
// that, since its key is fixed.
//
//     ID           its trials and its wobble, as JSON
//     ID.name      its name, as it was typed. A logbook exists for as long as this does
//     ID.unread    a copy of the last save that couldn't be read
//     ID.stamp     the stamp of its latest change, which backups.stet explains
//     backup/ID    its backup, which is among storage's files and not in local storage
//     last-opened  the id of the logbook that a page loads with
import page

pub type Id = Text where not it.has('.')

// Every id begins with this, and so does each of a logbook's keys in local storage.
pub const id_prefix = "logbook"

// The only logbook was saved here before there were names. It stays here, since there may be no
// room for a copy.
pub const first_id: Id = id_prefix

const name_suffix = ".name"
const stamp_suffix = ".stamp"
pub const backup_prefix = "backup/"
pub const last_opened_key = "last-opened"

pub fn trials_key(id: Id) -> Text { id }

pub fn name_key(id: Id) -> Text { "{id}{name_suffix}" }

pub fn unread_key(id: Id) -> Text { "{id}.unread" }

pub fn stamp_key(id: Id) -> Text { "{id}{stamp_suffix}" }

pub fn backup_key(id: Id) -> Text { "{backup_prefix}{id}" }

pub spec fn owner_of(key: Str) -> Str { key.cut('.').0 }

// The keys that go when a logbook is deleted, and that its backup holds. Its stamp outlasts it, so
// that a backup that wasn't emptied can't bring it back.
pub fn keys_of(id: Id) -> List<Text> {
  claim every key in result { owner_of(key) == id }

  Storage.keys(:local).filter(key => key.cut('.').0 == id and key != stamp_key(id))
}

// The logbooks, in the order added. Until a name is saved, there's just the first.
pub fn saved_ids() -> List<Id> {
  ids = ids_with(name_suffix).filter(id => id.starts_with(id_prefix))
  if ids.is_empty() { [first_id] } else { ids }
}

pub fn has_any_name() -> Bool { Storage.keys(:local).any(key => key.ends_with(name_suffix)) }

// These include the logbooks that have been deleted.
pub fn stamped_ids() -> List<Id> { ids_with(stamp_suffix) }

fn ids_with(suffix: Str) -> List<Id> {
  Storage.keys(:local).filter_map(key => Id.of(try key.strip_suffix(suffix)))
}

pub fn id_of_backup(key: Str) -> Id? { Id.of(try key.strip_prefix(backup_prefix)) }

// Ids sort in the order added. The random part keeps a deleted logbook's id from being used again,
// since a frozen tab may still have a trial for it.
pub fn fresh_id(taken: [Id]) -> Id {
  claim every id in taken { id != result }

  places = taken.filter_map(id => (try id.cut('/').1).cut('-').0.to_int())
  place = (places.max() else 0) + 1
  loop {
    id = Id.of("{id_prefix}/{place.zero_pad(9)}-{page.uuid()}") else panic("it has no dot")
    if not taken.has(id) { return id }
  }
}
