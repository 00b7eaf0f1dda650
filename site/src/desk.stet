// What this tab has in front of it: the open book, and whose turn is being asked about. The views
// make their edits here, and `history` has them saved.
import widgets/toasts
import ./example
import ./forecast { Outlook, Plan, Situation }
import ./history
import ./library { Budget, Library }
import ./options { Lever, goal_for }
import ./saving
import ./storage_keys
import ./waitlist { Currency, Waitlist }
import ./wall_clock
import ./words

pub live books = saving.library.books
pub live currency = saving.library.currency
pub live budget = saving.library.budget

// Edits go to the book with this id, so if that has been removed, they change nothing.
pub var open_id = Storage.get(:session, storage_keys.open_book)?.to_int() else @books[0].id
pub live book = saving.library.book(@open_id) else @books[0]
pub live list = @book.list

// A chosen reader stays chosen as the queue moves.
type Choice = last_in_line | reader(id: Int) | newcomer

pub var outlook = Outlook.typical
var tried = Plan {}
var choice = Choice.last_in_line

pub live now = Situation { list: @list, today: wall_clock.today, outlook: @outlook }

pub live situations =
  @books.map(one => Situation { list: one.list, today: wall_clock.today, outlook: @outlook })

// The place after the last reader stands for someone who joins today.
pub live place: Size = match @choice {
  :reader(id) if @list.readers.find_where(reader => reader.id == id) is some(found) => found
  :newcomer => @list.readers.size
  else => max(@list.readers.size - 1, 0)
}

// The terms may have changed since the plan was tried, and loans still stop at the shortest
// allowed.
pub live plan = Plan {
  ..@tried,
  days_cut: min(@tried.days_cut, Lever.shorter_loans.most_steps(@list)),
}

pub live goal = goal_for(@now, @place)
pub live name = words.name_at(@list.readers, @place)

// The chosen reader's wait as things stand, with no plan.
pub live wait_on_chart_outlook = @now.wait(Plan {}, @place)

pub fn open_book(id: Int) {
  @open_id = id
  @choice = :last_in_line
  @tried = Plan {}
}

pub fn choose(place: Size) {
  @choice = if @list.readers.get(place) is some(reader) { :reader(reader.id) } else { :newcomer }
}

pub fn set_outlook(chosen: Outlook) { @outlook = chosen }

pub fn try_out(chosen: Plan) { @tried = chosen }

// Edits the open book. This returns false if the edit changed nothing.
pub fn change(make_change: pure fn(edit Waitlist)) -> ignorable Bool {
  id = @open_id
  history.take_step(all => all.change_book(id, make_change)) is not none
}

// Lends one of the open book's copies. This returns the list that the loan was made from, which
// another tab may have just changed, or none if the copy couldn't be lent.
pub fn lend(holding_id: Int) -> Waitlist? {
  // The page can be a minute behind at midnight, and a wrong due date would stay wrong.
  wall_clock.catch_up()
  (id, day) = (@open_id, wall_clock.today)
  before = try history.take_step(all => all.change_book(id, list => list.lend(holding_id, day)))
  before.book(id)?.list
}

// This returns false if there's no room for another.
pub fn add_book() -> Bool {
  (like, shown) = (copy @list, copy example.last_shown)
  before = history.take_step(all => {
    if example.is_untouched(all, shown) {
      all.remove_book(all.books[0].id)
    } else {
      all.add_book(like)
    }
  })

  if before is none { return false }
  open_book(saving.library.last_id)
  true
}

pub fn set_currency(chosen: Currency) { history.take_step(all => all.currency = chosen) }

pub fn set_budget(amount: Budget?) { history.take_step(all => all.budget = amount) }

pub fn undo() {
  if history.undo() is some(before) { open_changed_book(before) }
}

pub fn redo() {
  if history.redo() is some(before) { open_changed_book(before) }
}

// A step changes one book at most. If it takes the open one away, `book` is the first.
fn open_changed_book(before: Library) {
  changed = @books.first_where(one => not before.books.has(one))?.id else @book.id
  if changed != @open_id { open_book(changed) }
}

// Each tab remembers its own book. This tab opens another as it removes one, so a book that's
// missing here was removed elsewhere, unless it could never be saved.
task follow_the_book {
  restart on @open_id, @book.id

  if @book.id != @open_id {
    if @open_id <= saving.library.last_id {
      opened = words.title_at(@books, 0)
      toasts.show(
        "Another tab has removed this tab's book. “{opened}” is open now.",
        kind: :warning,
      )
    }

    open_book(@book.id)
  }

  _ = Storage.set(:session, storage_keys.open_book, "{@open_id}")
}
