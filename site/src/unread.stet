// Saved texts that can't be read. Each stays on the device until the person discards it.
import json
import storage
import ./library { Library }
import ./storage_keys

pub var texts = find_texts()
live other_tabs = storage.watch(storage_keys.library, on.outside_change: look_again())

pub fn look_again() { @texts = find_texts() }

// This goes by the text, since another tab may have moved it, and saved a library in its place. It
// returns true if the text was still in the library's place, which is now empty.
pub fn discard(text: Str) -> Bool {
  doomed = keys().filter(key => Storage.get(:local, key) == text)
  for key in doomed { _ = Storage.set(:local, key, none) }
  look_again()
  doomed.has(storage_keys.library)
}

fn find_texts() -> List<Text> {
  var found = List<Text>()
  for key in keys() {
    if Storage.get(:local, key) is some(text) and not found.has(text) { found.push(text) }
  }

  found
}

// Such a text is in the library's place until the next save, which sets it aside.
fn keys() -> List<Text> {
  set_aside = Storage.keys(:local).filter(key => key.starts_with(storage_keys.unread_prefix))
  is_unreadable = Storage.get(:local, storage_keys.library) is some(text)
    and json.try_decode<Library>(text) is none
  if is_unreadable { set_aside + [storage_keys.library] } else { set_aside }
}
