// Undoes a crash, by putting back each backup that's later than what local storage has.
import ./backups { stamp_of }
import ./layout {
  Id, backup_prefix, first_id, has_any_name, id_of_backup, name_key, stamped_ids, trials_key,
}
import ./writes { Write, erase, write_all }

// Whether some of what a crash took couldn't be put back.
pub var is_incomplete = false

// `texts` has the logbook's keys in local storage. It's empty if the logbook was deleted, and none
// if the backup can't be read.
data Backup { id: Id, stamp: Int, texts: Map<Text, Text>? }

// Brings local storage and the backups level, whichever is behind.
pub fn recover() {
  files = await Storage.files(backup_prefix) else return
  var stamps = Map<Id, Int>(), ahead = List<Backup>()
  for (key, file) in files {
    id = id_of_backup(key) else continue
    stamp = await backups.stamp_in(file) else continue
    stamps[id] = stamp
    if stamp <= stamp_of(id) { continue }
    texts = await backups.texts_in(file)
    ahead.push(Backup { id, stamp, texts })
  }

  // A backup is behind if its tab closed too soon.
  for id in stamped_ids() {
    if stamp_of(id) > (stamps.get(id) else 0) { backups.renew(id) }
  }

  // Another tab may have put one back, and played on, while these were read.
  put_back_all(ahead.filter(backup => backup.stamp > stamp_of(backup.id)))
}

fn put_back_all(ahead: [Backup]) {
  // The first logbook would be lost behind an added one, if it had no name.
  is_named = ahead.all(backup => backup.id == first_id)
    or has_any_name()
    or Storage.set(:local, name_key(first_id), "Player 1")

  // One that has shrunk may have made the room for another.
  for backup in ahead.sorted_by(growth) {
    if not (is_named and put_back(backup)) { @is_incomplete = true }
  }
}

fn growth(backup: Backup) -> Int {
  key = trials_key(backup.id)
  (backup.texts?.get(key)?.size else 0) - (Storage.get(:local, key)?.size else 0)
}

fn put_back(backup: Backup) -> Bool {
  texts = backup.texts else return false
  if texts.is_empty() { erase(backup.id) }
  if not write_all(texts.map((key, text) => Write { key, text })) { return false }
  backups.set_stamp(backup.id, backup.stamp)
  true
}
