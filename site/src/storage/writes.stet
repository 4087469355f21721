// Changes to several keys of local storage at once.
import ./layout { Id, keys_of }

pub data Write { key: Text, text: Text }

// If storage refuses one of these, those before it are taken back.
pub fn write_all(writes: [Write]) -> Bool {
  claim before Storage.set(_, key, _) { writes.any(write => write.key == key) }

  was = writes.map(write => Storage.get(:local, write.key))
  for done, write in writes {
    if Storage.set(:local, write.key, write.text) { continue }
    for i in reverse 0..done { _ = Storage.set(:local, writes[i].key, was[i]) }
    return false
  }

  true
}

pub fn erase(id: Id) {
  for key in keys_of(id) { _ = Storage.set(:local, key, none) }
}
