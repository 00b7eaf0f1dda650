// The page's state: the books, which one is open, and whose turn is being asked about.
import widgets/dialog
import widgets/toasts
import ./example
import ./forecast { Outlook, Plan, Situation }
import ./history
import ./library { Budget, Library }
import ./options { Lever, goal_for }
import ./saving
import ./storage_keys
import ./waitlist { Currency, Waitlist }
import ./wall_clock
import ./words

// A chosen reader stays chosen as the queue moves.
type Choice = last_in_line | reader(id: Int) | newcomer

pub var outlook = Outlook.typical
var tried = Plan {}
var choice = Choice.last_in_line

// The example as this tab last showed it. Nothing in that was entered by anyone.
var untouched_example = example.at_start

pub live books = saving.library.books

// Edits go to the book with this id, so if that has been removed, they change nothing.
var open_id = Storage.get(:session, storage_keys.open_book)?.to_int() else @books[0].id
pub live book = saving.library.book(@open_id) else @books[0]
pub live list = @book.list
pub live currency = saving.library.currency
pub live budget = saving.library.budget
pub live now = Situation { list: @list, today: wall_clock.today, outlook: @outlook }

pub live situations =
  @books.map(one => Situation { list: one.list, today: wall_clock.today, outlook: @outlook })

// The place after the last reader stands for someone who joins today.
pub live place: Size = match @choice {
  :reader(id) if @list.readers.find_where(reader => reader.id == id) is some(found) => found
  :newcomer => @list.readers.size
  else => max(@list.readers.size - 1, 0)
}

// The terms may have changed since the plan was tried, and loans still stop at the shortest
// allowed.
pub live plan = Plan {
  ..@tried,
  days_cut: min(@tried.days_cut, Lever.shorter_loans.most_steps(@list)),
}

pub live goal = goal_for(@now, @place)
pub live name = words.name_at(@list.readers, @place)

// The chosen reader's wait as things stand, with no plan.
pub live wait = @now.wait(Plan {}, @place)

// Edits the open book. This returns false if the edit changed nothing.
pub fn change(make_change: pure fn(edit Waitlist)) -> ignorable Bool {
  id = @open_id
  history.take_step(all => all.change_book(id, make_change)) is not none
}

// Lends one of the open book's copies. This returns the list that the loan was made from, which
// another tab may have just changed, or none if the copy couldn't be lent.
pub fn lend(holding_id: Int) -> Waitlist? {
  // The page can be a minute behind at midnight, and a wrong due date would stay wrong.
  wall_clock.catch_up()
  (id, day) = (@open_id, wall_clock.today)
  before = try history.take_step(all => all.change_book(id, list => list.lend(holding_id, day)))
  before.book(id)?.list
}

pub fn set_currency(chosen: Currency) { history.take_step(all => all.currency = chosen) }

pub fn set_budget(amount: Budget?) { history.take_step(all => all.budget = amount) }

pub fn undo() {
  if history.undo() is some(before) { open_changed_book(before) }
}

pub fn redo() {
  if history.redo() is some(before) { open_changed_book(before) }
}

// A step changes one book at most. If it takes the open one away, `book` is the first.
fn open_changed_book(before: Library) {
  changed = @books.first_where(one => not before.books.has(one))?.id else @book.id
  if changed != @open_id { open_book(changed) }
}

pub fn open_book(id: Int) {
  @open_id = id
  @choice = :last_in_line
  @tried = Plan {}
}

// This returns false if there's no room for another.
pub fn add_book() -> Bool {
  (shown, untouched) = (copy @list, copy @untouched_example)
  before = history.take_step(all => {
    if is_just(all, untouched) { all.remove_book(all.books[0].id) } else { all.add_book(shown) }
  })

  if before is none { return false }
  open_book(saving.library.last_id)
  true
}

// The budget is no part of an example.
fn is_just(all: Library, sample: Library) -> Bool {
  all.books == sample.books and all.currency == sample.currency
}

// This returns false if the person keeps the book, or it has gone already.
pub fn remove_book() -> Bool { await ask_and_remove(Waitlist(), must_be_alone: false) }

pub action show_example() {
  skip if running

  if await ask_and_remove(example.list_on(wall_clock.today), must_be_alone: true) {
    @untouched_example = saving.library
  }
}

// Nothing else removes a book that anyone has entered. A yes counts only for the list that was in
// the question, so if another tab has changed that book, the person is asked again.
fn ask_and_remove(successor: Waitlist, must_be_alone: Bool) -> Bool {
  id = @open_id
  var agreed: Waitlist? = none
  loop {
    seen = copy saving.library
    doomed = seen.book(id)?.list else return false
    if must_be_alone and seen.books.size > 1 { return false }
    is_empty = doomed.readers.is_empty() and doomed.holdings.is_empty()
    is_cleared = if agreed is none {
      is_empty or is_just(seen, @untouched_example)
    } else {
      agreed == doomed
    }

    if not is_cleared {
      if not await ask_to_remove(doomed, is_again: agreed is not none) { return false }
      agreed = doomed
    } else {
      before =
        history.take_step(all => if all == seen { all.remove_book(id, successor: successor) })
      if before is not none { break }
    }
  }

  saving.wipe_spare()
  open_book(@books[0].id)
  true
}

fn ask_to_remove(list: Waitlist, is_again: Bool) -> Bool {
  title = if list.title.is_blank() { "this book" } else { "“{list.title}”" }
  news = if is_again { "Another tab has changed the list. " } else { "" }
  readers = list.readers.size.with_noun("reader", "readers")
  copies = list.holdings.size.with_noun("copy", "copies")
  await dialog.confirm(
    "Remove {title}?",
    detail: "{news}It has {readers} and {copies}. "
      + "Undo can bring it back, until the page is reloaded or another tab changes anything.",
    accept: "Remove the book",
    is_destructive: true,
  )
}

pub fn choose(place: Size) {
  @choice = if @list.readers.get(place) is some(reader) { :reader(reader.id) } else { :newcomer }
}

pub fn set_outlook(chosen: Outlook) { @outlook = chosen }

pub fn try_out(chosen: Plan) { @tried = chosen }

// Each tab remembers its own book. This tab opens another as it removes one, so a book that's
// missing here was removed elsewhere, unless it could never be saved.
task follow_the_book {
  restart on @open_id, @book.id

  if @book.id != @open_id {
    if @open_id <= saving.library.last_id {
      opened = words.title_at(@books, 0)
      toasts.show(
        "Another tab has removed this tab's book. “{opened}” is open now.",
        kind: :warning,
      )
    }

    open_book(@book.id)
  }

  _ = Storage.set(:session, storage_keys.open_book, "{@open_id}")
}
