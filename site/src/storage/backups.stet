// A copy of each logbook among storage's files, which outlast a crash. Local storage doesn't: the
// more that's written there, the longer a browser waits before it goes to disk.
//
// Each change gets a stamp, which is later than the one before. Local storage has the stamp of what
// it holds, and a backup begins with its own, so a page that opens can tell which is behind.
import browser
import json
import ./layout {
  Id, backup_key, backup_prefix, id_of_backup, keys_of, owner_of, stamp_key, stamped_ids,
}

// A stamp is a time in milliseconds, which has this many digits until the year 2286.
const stamp_size = 13

// The changes that are yet to be backed up, with their stamps.
var due = Deque<(Id, Int)>()

// The logbooks whose latest changes couldn't be backed up.
pub var failed = Set<Id>()

// `texts` has the logbook's keys in local storage. It's empty if the logbook was deleted, and none
// if the backup can't be read.
pub data Backup { id: Id, stamp: Int, texts: Map<Text, Text>? }

fn stamp_of(id: Id) -> Int { Storage.get(:local, stamp_key(id))?.to_int() else 0 }

// Only a logbook's first stamp needs room. Without it, the next visit just restores what's there.
pub fn set_stamp(id: Id, stamp: Int) {
  claim before Storage.set(_, key, _) { owner_of(key) == id }

  _ = Storage.set(:local, stamp_key(id), "{stamp}")
}

pub fn note_change(id: Id) {
  claim before Storage.set(_, key, _) { owner_of(key) == id }

  // Two tabs that save at the same moment get the same stamp, so neither backup passes for later.
  this_minute = Clock.now().ms() / 60_000 * 60_000
  stamp = max(this_minute, stamp_of(id) + 1)
  set_stamp(id, stamp)
  @due.push_back((id, stamp))
}

pub fn retry_failed() {
  for id in @failed { @due.push_back((id, stamp_of(id))) }
}

task back_up_changes {
  loop {
    await until not @due.is_empty()
    (id, stamp) = @due.pop_front() else continue
    if await back_up(id, max(stamp, stamp_of(id))) {
      _ = @failed.swap_remove(id)
    } else {
      _ = @failed.add(id)
    }
  }
}

pub fn back_up(id: Id, stamp: Int) -> Bool {
  texts = Map.of(keys_of(id), key => (key, Storage.get(:local, key) else ""))
  await Storage.set_file(
    backup_key(id),
    File([stamp.zero_pad(stamp_size), json.encode(texts)], "backup"),
  )
}

// Returns the backups that local storage is behind, and renews those that are behind it, as one is
// if its tab closed too soon.
pub fn compare_with_local() -> List<Backup> {
  files = await Storage.files(backup_prefix) else return []
  var stamps = Map<Id, Int>(), ahead = List<Backup>()
  for (key, file) in files {
    id = id_of_backup(key) else continue
    start = await Files.read_text(Files.slice(file, 0, stamp_size)) else continue
    stamp = start.to_int() else continue
    stamps[id] = stamp
    if stamp <= stamp_of(id) { continue }
    text = await Files.read_text(Files.slice(file, stamp_size, Files.size(file)))
    texts = json.try_decode<Map<Text, Text>>(text else "")
    ahead.push(Backup { id, stamp, texts })
  }

  for id in stamped_ids() {
    if stamp_of(id) > (stamps.get(id) else 0) { @due.push_back((id, stamp_of(id))) }
  }

  // Another tab may have restored one, and played on, while these were read.
  ahead.filter(backup => backup.stamp > stamp_of(backup.id))
}
