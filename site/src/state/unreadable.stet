// The saved houses that can't be read. Before the slot stores over one, it keeps the text aside, as
// "house.unread", then as "house.unread.2", and so on.
import page { Storage }
import storage
import ../rules/house { read_house }
import ./store { storage_key }

// The oldest is first.
pub var texts: List<Text> = []

live other_tabs = storage.watch(storage_key, on.outside_change: read_texts())

task follow_this_tab {
  restart on store.saved, store.is_unreadable

  read_texts()
}

fn read_texts() {
  var found = Storage.keys(:local)
    .filter(key => key.starts_with("{storage_key}.unread"))
    .sorted_by(key => (key.size, key[..]))
    .filter_map(key => Storage.get(:local, key))
  if store.is_unreadable
      and Storage.get(:local, storage_key) is some(newest)
      and read_house(newest) is none {
    found.retain(text => text != newest)
    found.push(newest)
  }

  @texts = found
}
