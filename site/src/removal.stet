// Removes the open book, for "Remove this book" and for "Show an example". Nothing else removes a
// book that anyone has entered.
//
// Another tab may change the library at any time. So each button seeks consent to the library as
// it's seen, and starts over if that's no longer the one that's saved.
import widgets/dialog
import ./desk
import ./example
import ./history
import ./library { Library }
import ./saving
import ./waitlist { Waitlist }
import ./wall_clock

// This returns false if the person keeps the book, or it has gone already.
pub fn remove_book() -> Bool {
  id = desk.open_id
  var agreed: Waitlist? = none
  while await seek_consent(id, edit agreed) is some(seen) {
    if remove(seen, id, Waitlist()) { return true }
  }

  false
}

// The example takes the place of the only book.
pub action show_example() {
  skip if running

  (id, sample) = (desk.open_id, example.list_on(wall_clock.today))
  var agreed: Waitlist? = none
  while desk.books.size == 1 and await seek_consent(id, edit agreed) is some(seen) {
    if remove(seen, id, sample) { return example.mark_as_shown(saving.library) }
  }
}

// Returns the library from which this book may be removed, or none if it has to stay or has gone.
// `agreed` is the list that the person last said yes to, and a yes counts for no other.
fn seek_consent(id: Int, edit agreed: Waitlist?) -> Library? {
  seen = copy saving.library
  list = try seen.book(id)?.list
  is_empty = list.readers.is_empty() and list.holdings.is_empty()
  needs_no_question = is_empty or example.is_untouched(seen, example.last_shown)
  if agreed == list or (agreed is none and needs_no_question) { return seen }

  if not await ask(list, is_again: agreed is not none) { return none }
  agreed = list
  seen
}

fn ask(list: Waitlist, is_again: Bool) -> Bool {
  title = if list.title.is_blank() { "this book" } else { "“{list.title}”" }
  news = if is_again { "Another tab has changed the list. " } else { "" }
  readers = list.readers.size.with_noun("reader", "readers")
  copies = list.holdings.size.with_noun("copy", "copies")
  await dialog.confirm(
    "Remove {title}?",
    detail: "{news}It has {readers} and {copies}. "
      + "Undo can bring it back, until the page is reloaded or another tab changes anything.",
    accept: "Remove the book",
    is_destructive: true,
  )
}

// This returns false, and removes nothing, if the library has changed since it was seen.
fn remove(seen: Library, id: Int, successor: Waitlist) -> Bool {
  before = history.take_step(all => if all == seen { all.remove_book(id, successor: successor) })
  if before is none { return false }
  saving.wipe_spare()
  desk.open_book(desk.books[0].id)
  true
}
