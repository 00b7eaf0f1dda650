// Keeps the library in the browser, and the same in every tab. Nothing else changes it.
import json
import storage
import ./example
import ./history
import ./library { Library }
import ./storage_keys
import ./unread

// Undo would erase what another tab has done, so a change from there ends the history.
live slot = storage.slot(storage_keys.library, example.at_start, on.outside_change: history.clear())

// This is the example until something has been saved.
pub live library = @slot.value
pub live is_example = @slot.found is none

// A later version's spare stays, and may be long. It's noted here so that it's only parsed once.
var spare_with_books: Text? = none

// Edits the newest library, which may be from another tab that this one hasn't heard from yet. It
// returns that library as it was before the edit.
pub fn save(make_change: pure fn(edit Library)) -> Library {
  replaced = @slot.change(all => {
    before = copy all
    make_change(edit all)
    before
  })

  wipe_spare_of_lone_list()

  // The save may have come upon a text that this tab hadn't heard of.
  unread.look_again()
  replaced
}

// The spare has readers' names in it, which shouldn't stay on the device once they're removed.
pub fn wipe_spare() { _ = Storage.set(:local, storage_keys.spare, none) }

// All of a list from before there were books has been carried over, so it needs no spare.
fn wipe_spare_of_lone_list() {
  spare = Storage.get(:local, storage_keys.spare) else return
  if spare == @spare_with_books { return }
  if has_books(spare) { @spare_with_books = spare } else { wipe_spare() }
}

fn has_books(text: Str) -> Bool {
  saved = json.parse(text) catch _ { return false }
  saved.root().get("books") is not none
}

// While a text was in the library's place, the books on the page were saved nowhere.
pub fn discard_unread(text: Str) {
  shown = copy @slot.found
  if unread.discard(text) and shown is some(all) { @slot.set(all) }
}
