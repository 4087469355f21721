// A copy of each logbook among storage's files, which outlast a crash. Local storage doesn't: the
// more that's written there, the longer a browser waits before it goes to disk.
//
// Each change gets a stamp, which is larger than the one before. Local storage has the stamp of
// what it holds, and a backup begins with its own, so recovery.stet can tell which is behind.
import browser
import json
import ./layout { Id, backup_key, keys_of, owner_of, stamp_key }

// A stamp is about as large as the time in milliseconds, so it has this many digits until 2286.
const stamp_size = 13

// The changes that are yet to be backed up, with their stamps.
var due = Deque<(Id, Int)>()

// The logbooks whose latest changes couldn't be backed up.
pub var failed = Set<Id>()

pub fn stamp_of(id: Id) -> Int { Storage.get(:local, stamp_key(id))?.to_int() else 0 }

// Only a logbook's first stamp needs room. Without it, the next visit just puts back what's there.
pub fn set_stamp(id: Id, stamp: Int) {
  claim before Storage.set(_, key, _) { owner_of(key) == id }

  _ = Storage.set(:local, stamp_key(id), "{stamp}")
}

// A stamp is the start of the current minute, in milliseconds, plus a count of the logbook's
// earlier changes in that minute.
//
// With the exact time, one of two tabs that save at the same moment would pass for later, and its
// backup could replace the save that won. With a count alone, a change that's made after local
// storage has lost its stamp would pass for older than the backup.
fn next_stamp(id: Id) -> Int {
  this_minute = Clock.now().ms() / 60_000 * 60_000
  max(this_minute, stamp_of(id) + 1)
}

pub fn note_change(id: Id) {
  claim before Storage.set(_, key, _) { owner_of(key) == id }

  stamp = next_stamp(id)
  set_stamp(id, stamp)
  @due.push_back((id, stamp))
}

// Has a logbook backed up again, though it hasn't changed.
pub fn renew(id: Id) { @due.push_back((id, stamp_of(id))) }

pub fn retry_failed() {
  for id in @failed { renew(id) }
}

task back_up_changes {
  loop {
    await until not @due.is_empty()
    (id, stamp) = @due.pop_front() else continue
    if await back_up(id, max(stamp, stamp_of(id))) {
      _ = @failed.swap_remove(id)
    } else {
      _ = @failed.add(id)
    }
  }
}

// A backup is its stamp, and then its logbook's keys and their texts, as JSON.
fn back_up(id: Id, stamp: Int) -> Bool {
  texts = Map.of(keys_of(id), key => (key, Storage.get(:local, key) else ""))
  await Storage.set_file(
    backup_key(id),
    File([stamp.zero_pad(stamp_size), json.encode(texts)], "backup"),
  )
}

// This reads just the start of the backup, so it's quick however long the logbook is.
pub fn stamp_in(backup: File) -> Int? {
  start = await Files.read_text(Files.slice(backup, 0, stamp_size))
  start?.to_int()
}

pub fn texts_in(backup: File) -> Map<Text, Text>? {
  text = await Files.read_text(Files.slice(backup, stamp_size, Files.size(backup)))
  json.try_decode<Map<Text, Text>>(try text)
}
