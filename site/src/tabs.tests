// Each tab stays on its own book, and nothing that's done to one book reaches another.
import random
import test_tabs { BrowserTab, css, open_tab }
import ./library { Library }
import ./steps {
  enter, is_stored, open_library, open_two_books, remove_open_book, save_elsewhere, saved_library,
  titles,
}
import ./waitlist { Holding, Reader, Waitlist }

with test_tabs

const removal_notice = "Another tab has removed this tab's book. “Dune” is open now."

test "two tabs keep their own books, until one removes the other's" {
  (second, first) = (open_two_books(), open_tab("/"))
  enter(first, "Names to add", "Pia")
  expect second.value("Book") == "Emma"
  for tab in [first, second] { tab.reload() }
  expect first.value("Book") == "Dune" and second.value("Book") == "Emma"
  second.type("Names to add", "Quinn")
  first.type("Open book", "Emma")
  remove_open_book(first)
  expect second.is_visible(removal_notice) and not first.is_visible(removal_notice)
  expect second.value("Book") == "Dune"
  second.press("enter")
  second.press_in("Names to add", "enter")
  expect second.is_visible("Queue (15)") and not is_stored(second, "Quinn")
}

test "a tab that opened on the first book stays on it when another comes back ahead of it" {
  tab = open_two_books()
  tab.type("Open book", "Dune")
  remove_open_book(tab)
  other = open_tab("/")
  tab.click("Undo")
  other.reload()
  expect titles(other) == ["Dune", "Emma"] and other.value("Book") == "Emma"
}

test "a book that couldn't be saved isn't said to have been removed" {
  tab = open_two_books()
  tab.set_storage_full(true)
  tab.click("Add a book")
  tab.reload()
  expect titles(tab) == ["Dune", "Emma"] and not tab.has_text(css("body"), "Another tab")
}

// The two books have the same ids for their readers and copies, so an edit would fit either.
fn twins() -> Library {
  list = Waitlist(
    title: "Dune",
    readers: [Reader { id: 0, name: "Amara" }, Reader { id: 1, name: "Ben" }],
    holdings: [Holding { id: 0, format: :electronic(2) }],
  )
  var library = Library(list)
  library.add_book(list)
  library.change_book(1, twin => twin = copy list)
  library.change_book(1, twin => twin.title = "Emma")
  library
}

fn open_emma() -> BrowserTab {
  tab = open_library(twins())
  tab.type("Open book", "Emma")
  tab
}

fn remove_emma_elsewhere(tab: BrowserTab, is_heard: Bool) -> Library {
  var rest = twins()
  rest.remove_book(1)
  save_elsewhere(tab, rest, is_heard)
  rest
}

test "no field's unfinished entry lands in another book, whether or not the removal was heard" {
  set_time_limit(120s)
  (section, field, key) = each(
    ("Queue (2)", "Book", "x"),
    ("Queue (2)", "Readers waiting", "down"),
    ("Queue (2)", "Name of the 1st reader", "x"),
    ("Queue (2)", "Names to add", "x"),
    ("Copies (1)", "License 1: loans left", "1"),
    ("Loans", "Loan length", "1"),
    ("Loans", "Target in days", "1"),
    ("Loans", "Target date", "up"),
    ("Loans", "Delivery takes", "1"),
  )
  (is_heard, ending) = (each(true, false), each("enter", "tab"))
  tab = open_emma()
  tab.click(section)

  // Asking for a size moves this to Chromium, which sends events to a field as it's removed.
  expect tab.bounding_box(field).height > 0.0
  tab.press_in(field, key)
  rest = remove_emma_elsewhere(tab, is_heard)
  tab.press(ending)
  expect saved_library(tab) == rest
  tab.reload()
  expect saved_library(tab) == rest and tab.value("Book") == "Dune"
}

test "a yes to removing a book that has gone meanwhile removes no other" {
  tab = open_emma()
  tab.click("Remove this book")
  rest = remove_emma_elsewhere(tab, each(true, false))
  tab.click("Remove the book")
  expect saved_library(tab) == rest
    and tab.is_visible(removal_notice)
    and tab.count(css("dialog")) == 0
}

test "a change to another book neither repeats the question nor is lost" {
  tab = open_emma()
  tab.click("Remove this book")
  var changed = twins()
  changed.change_book(0, list => list.title = "Ulysses")
  save_elsewhere(tab, changed, is_heard: each(true, false))
  tab.click("Remove the book")
  expect titles(tab) == ["Ulysses"] and tab.count(css("dialog, .toast[data-kind=warning]")) == 0
}

test "the example isn't shown if another tab has added a book" {
  tab = open_tab("/")
  tab.click("Remove this book")
  var two = saved_library(tab)
  two.add_book(Waitlist())
  save_elsewhere(tab, two, is_heard: false)
  tab.click("Show an example")
  expect saved_library(tab) == two and titles(tab).size == 2
}

type Step = add | remove | switch | grow | undo | redo | reload

// No two books ever have the same number, even once one has been removed.
data Entry { number: Int, readers: Int }
data Seat { open: Int, earlier: List<List<Entry>> = [], later: List<List<Entry>> = [] }

fn take_step(tab: BrowserTab, step: Step, round: Int, edit seat: Seat, edit books: List<Entry>) {
  before = copy books
  at = books.find_where(book => book.number == seat.open) else panic("a book is always open")
  match step {
    :add => {
      tab.click("Add a book")
      books.push(Entry { number: round, readers: 0 })
    }
    :remove => if tab.is_enabled("Remove this book") {
      remove_open_book(tab)
      _ = books.remove(at)
      if books.is_empty() { books.push(Entry { number: round, readers: 0 }) }
    }
    :switch => {
      tab.type("Open book", titles(tab)[round % books.size])
      seat.open = books[round % books.size].number
    }
    :grow => {
      enter(tab, "Names to add", "Pia")
      books[at].readers += 1
    }
    :undo => if seat.earlier.pop() is some(version) {
      tab.click("Undo")
      seat.later.push(replace(edit books, version))
    }
    :redo => if seat.later.pop() is some(version) {
      tab.click("Redo")
      seat.earlier.push(replace(edit books, version))
    }
    :reload => {
      tab.reload()
      seat = Seat { open: seat.open }
    }
  }

  if books.first_where(book => not before.has(book)) is some(changed) { seat.open = changed.number }
  if step is :add | :remove | :grow and books != before {
    seat.earlier.push(before)
    seat.later.clear()
  }
}

test "two tabs agree with a plain list of books, through any steps" {
  set_time_limit(120s)
  tabs = [open_emma(), open_tab("/")]
  var books: List<Entry> = [Entry { number: 0, readers: 2 }, Entry { number: 1, readers: 2 }]
  var seats: List<Seat> = [Seat { open: 1 }, Seat { open: 0 }]
  var rng = random.new(each(0..8)), side = 0
  for round in 2..42 {
    if rng.below(5) == 0 { side = 1 - side }
    before = copy books
    take_step(tabs[side], Step.all[rng.below(Step.all.size)], round, edit seats[side], edit books)
    if books != before { seats[1 - side] = Seat { open: seats[1 - side].open } }
    expect saved_library(tabs[0]).books.map(book => Int(book.list.readers.size))
      == books.map(book => book.readers)
    for which, tab in tabs {
      at = books.find_where(book => book.number == seats[which].open) else 0
      seats[which].open = books[at].number
      expect tab.texts(css("#open-book option:checked")) == [titles(tab)[at]]
      expect tab.is_visible("Queue ({books[at].readers})")
      expect tab.is_enabled("Undo") == not seats[which].earlier.is_empty()
    }
  }
}
