import test_tabs { css, open_tab }
import ./steps { enter, is_stored, open_two_books, saved_text, titles, waits }

with test_tabs

test "a new book is empty, with the open book's terms, prices and target" {
  tab = open_two_books()
  tab.click("Loans")
  enter(tab, "Loan length", "14")
  tab.click("Add a book")
  expect titles(tab) == ["Dune", "Emma", "Untitled (book 3)"] and tab.is_focused("Book")
  expect tab.value("Book") == "" and tab.is_visible("Queue (0)") and tab.is_visible("Copies (0)")
  fields = ["Loan length", "Target in days", "Price of a copy", "Price of a license"]
  expect fields.map(field => tab.value(field)) == ["14", "30", "30.00", "60.00"]
  expect not tab.is_visible("Show an example") and tab.is_enabled("Remove this book")
  tab.type("Open book", "Dune")
  expect fields.map(field => tab.value(field)) == ["21", "42", "28.00", "55.00"]
}

test "the first book replaces the example, a 31st is refused, and titles may repeat" {
  set_time_limit(120s)
  tab = open_tab("/")
  tab.click("Add a book")
  expect titles(tab) == ["Untitled (book 1)"] and not is_stored(tab, "Nadia")
  expect tab.is_visible("Queue (0)") and not tab.is_visible("Example list")
  for _ in 0..30 { tab.click("Add a book") }
  expect titles(tab).size == 30
  expect tab.is_visible("The page keeps up to 30 books. Remove one to add another.")
  enter(tab, "Book", "Dune")
  tab.type("Open book", "Untitled (book 2)")
  enter(tab, "Book", "Dune")
  enter(tab, "Readers waiting", "3")
  tab.type("Open book", "Dune (book 30)")
  expect tab.value("Book") == "Dune" and tab.is_visible("Queue (0)")
  tab.type("Open book", "Dune (book 2)")
  expect tab.is_visible("Queue (3)")
}

test "an example that has been touched is kept when a book is added" {
  tab = open_tab("/")
  match each(0..3) {
    0 => tab.type("Prices are in", "EUR")
    1 => enter(tab, "Target in days", "41")
    else => {
      for button in ["Remove this book", "Show an example"] { tab.click(button) }
      tab.reload()
    }
  }

  tab.click("Add a book")
  expect titles(tab) == ["The Left Hand of Darkness", "Untitled (book 2)"]
}

test "an example that another tab has touched is kept, even if this one hasn't heard of that" {
  (stale, other) = (open_tab("/"), open_tab("/", browser: "other"))
  other.click("Remove Ben")
  stale.store(:local, "waitlist", saved_text(other), is_heard: false)
  stale.click("Add a book")
  expect titles(stale) == ["The Left Hand of Darkness", "Untitled (book 2)"]
}

test "removing a book opens the first, and Undo opens the book that it changes" {
  tab = open_two_books()
  tab.type("Open book", "Dune")
  tab.click("Remove this book")
  expect tab.has_text(css("dialog"), "Remove “Dune”?")
  expect tab.has_text(css("dialog"), "It has 14 readers and 4 copies.")
  tab.click("Remove the book")
  expect tab.value("Book") == "Emma" and titles(tab) == ["Emma"]
  tab.click("Undo")
  expect tab.value("Book") == "Dune" and titles(tab) == ["Dune", "Emma"]
  expect waits(tab) == ["in 82 days", "in 98 days", "in 114 days"]
  enter(tab, "Name of the 1st reader", "Ada")
  tab.type("Open book", "Emma")
  tab.click("Undo")
  expect tab.value("Book") == "Dune" and tab.value("Name of the 1st reader") == "Amara"
  expect is_stored(tab, "Nadia")
  for button in ["Remove this book", "Remove the book"] { tab.click(button) }
  tab.reload()
  expect not is_stored(tab, "Nadia") and titles(tab) == ["Emma"]
  expect waits(tab) == ["in 110 days", "in 130 days", "in 150 days"]
}
