// The changes that this tab can undo and redo.
import extra/undo { History }
import widgets/toasts
import ./library { Library }
import ./saving

// The question before a removal sets no limit on Undo, so there's none. On a page, the steps share
// whatever they didn't change, and each takes a few kilobytes.
var stack = History<Library>.new(max_steps: Size.max_items())

pub live can_undo = @stack.can_undo()
pub live can_redo = @stack.can_redo()

// Saves a change as one step. This returns the library that it was made to, or none if it changed
// nothing, and so left nothing to undo.
pub fn take_step(make_change: pure fn(edit Library)) -> ignorable Library? {
  before = saving.save(make_change)
  if before == saving.library { return none }
  @stack.record(before)
  before
}

// Like a step, each of these returns the library that it changed, if it did.
pub fn undo() -> Library? {
  var version = copy saving.library
  if @stack.undo(edit version) { restore(version) } else { none }
}

pub fn redo() -> Library? {
  var version = copy saving.library
  if @stack.redo(edit version) { restore(version) } else { none }
}

pub fn clear() { @stack.clear() }

// Another tab may have saved a library that this one hasn't heard of yet, and that one has to stay.
fn restore(version: Library) -> Library? {
  seen = copy saving.library
  if saving.save(all => if all == seen { all.restore(version) }) == seen { return seen }
  toasts.show("Another tab has changed the list, so that step is gone.")
  none
}
