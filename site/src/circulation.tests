// Returns and loans. The top of app.tests says when the example's copies come free.
import test_tabs { BrowserTab, css, open_tab, wait }
import ./steps { enter, is_stored, open_two_books }

with test_tabs

fn open_copies() -> BrowserTab {
  tab = open_tab("/")
  tab.click("Copies (4)")
  tab
}

fn states(tab: BrowserTab) -> List<Text> { tab.texts(css(".state")) }

fn waits_at(tab: BrowserTab, place: Size) -> List<Text> {
  tab.type("Place in line", "{place}")
  tab.texts(css(".stamp .wait"))
}

fn pass_on(tab: BrowserTab, name: Str) {
  tab.click("Returned {name}")
  tab.click("Lend {name}")
}

// The chosen reader's place and name.
fn is_chosen(tab: BrowserTab, place: Str, name: Str) -> Bool {
  tab.attribute("Place in line", "aria-valuetext") == "{place}, {name}"
}

// The rows are counted from 1.
fn has_focus(tab: BrowserTab, row: Int) -> Bool {
  tab.is_focused(css(".copies li:nth-child({row}) .circulation"))
}

test "a returned print copy is on the shelf, and ready for the first in line" {
  tab = open_copies()
  tab.click("Returned Print 1")
  expect states(tab) == ["on the shelf", "due in 9 days", "due in 17 days", "due in 7 days"]
  expect tab.value("Print 1: due back") == "" and tab.is_disabled("Returned Print 1")
  expect tab.is_visible("Queue (14)") and waits_at(tab, 0) == ["today", "today", "today"]
}

test "a returned license keeps its loans, and the return is saved and is one step" {
  tab = open_copies()
  tab.press_in("Returned License 1", each("enter", "space"))
  expect has_focus(tab, 4)
  expect states(tab)[3] == "available" and tab.value("License 1: loans left") == "2"
  expect states(open_copies())[3] == "available"
  tab.click("Undo")
  expect tab.value("License 1: due back") == "2027-03-08" and tab.is_disabled("Undo")
}

test "a loan takes the first in line, and the rest move up" {
  tab = open_copies()
  pass_on(tab, "Print 1")
  expect tab.is_visible("Print 1 is lent to Amara, due Mar 22, 2027.")
  expect tab.is_visible("Queue (13)") and tab.texts(css(".bar")).has("1 Ben")
  expect waits_at(tab, 0) == ["in 6 days", "in 7 days", "in 7 days"]
  expect is_chosen(tab, "1st", "Ben")
  expect waits_at(tab, 12) == ["in 82 days", "in 98 days", "in 114 days"]
  expect is_chosen(tab, "13th", "Nadia") and tab.texts(css(".everyone tbody button"))[0] == "Ben"
  expect states(tab) == ["due in 21 days", "due in 9 days", "due in 17 days", "due in 7 days"]
}

test "each press is one step, and the reader's name isn't kept" {
  tab = open_copies()
  pass_on(tab, "Print 1")
  tab.click("Undo")
  expect tab.is_visible("Queue (14)") and tab.texts(css(".bar")).has("1 Amara")
  expect states(tab)[0] == "on the shelf" and is_stored(tab, "Amara")
  tab.click("Undo")
  expect tab.value("Print 1: due back") == "2027-03-03" and tab.is_disabled("Undo")
  for _ in 0..2 { tab.click("Redo") }
  tab.reload()
  tab.click("Copies (4)")
  expect tab.is_visible("Queue (13)") and tab.value("Print 1: due back") == "2027-03-22"
  expect not is_stored(tab, "Amara")
}

test "a loan of a license uses up one of its loans, and one Undo brings that back" {
  tab = open_copies()
  pass_on(tab, "License 1")
  expect tab.is_visible("License 1 is lent to Amara, due Mar 22, 2027.")
  expect tab.value("License 1: due back") == "2027-03-22"
  expect tab.value("License 1: loans left") == "1" and tab.is_visible("Queue (13)")
  expect waits_at(tab, 0) == ["tomorrow", "in 5 days", "in 9 days"] and is_chosen(tab, "1st", "Ben")
  tab.click("Undo")
  expect tab.texts(css(".bar")).has("1 Amara") and tab.value("License 1: due back") == ""
  expect tab.value("License 1: loans left") == "2"
}

test "a loan lasts for the book's loan length, whatever the what-if, and needs a reader" {
  tab = open_tab("/")
  tab.click("Add a book")
  enter(tab, "Readers waiting", "3")
  tab.click("Loans")
  enter(tab, "Loan length", "14")
  for step in ["Copies (0)", "Add a print copy", "Add a print copy"] { tab.click(step) }
  tab.click("Loans a day shorter")
  tab.click("Lend Print 2")
  expect tab.is_visible("Print 2 is lent to Reader 1, due Mar 15, 2027.")
  expect states(tab) == ["on the shelf", "due in 14 days"] and tab.is_visible("13-day loans")
  expect is_chosen(tab, "2nd", "Reader 2") and tab.is_enabled("Lend Print 1")
  expect tab.texts(css(".stamp .wait")) == ["in 13 days", "in 17 days", "in 21 days"]
  tab.click("Queue (2)")
  enter(tab, "Readers waiting", "0")
  tab.click("Copies (2)")
  expect tab.is_disabled("Lend Print 1")
}

test "the keyboard returns and lends, and the chosen reader stays unless they got the copy" {
  tab = open_copies()
  tab.click(css(".bar", text: "4 Dev"))
  tab.click(css(".segmented button", text: "Late"))

  // Asking for a size moves this to Chromium, which takes the focus from a disabled button.
  expect tab.bounding_box("Returned Print 2").height > 0.0
  tab.press_in("Returned Print 2", "enter")
  expect has_focus(tab, 2)
  tab.press("tab")
  expect tab.is_focused("Lend Print 2")
  tab.press("space")
  expect has_focus(tab, 2) and is_chosen(tab, "3rd", "Dev")
  expect tab.texts(css(".segmented [aria-pressed=true]")) == ["Late"]
  tab.click(css(".bar", text: "1 Ben"))
  pass_on(tab, "Print 3")
  expect is_chosen(tab, "12th", "Nadia")
}

test "a loan reaches another tab's table, and no other book" {
  (tab, other) = (open_two_books(), open_copies())
  tab.click("Copies (1)")
  tab.click("Lend Print 1")
  for one in [tab, other] {
    cells = one.texts(css("#all-books tbody tr:nth-child(2 of tr:has(.link)) td"))
    expect cells[..5] == ["Emma", "5", "1", "128 days", "4"]
  }

  expect other.value("Book") == "Dune" and other.is_visible("Queue (14)")
  expect other.texts(css(".bar")).has("1 Amara")
    and other.value("Print 1: due back") == "2027-03-03"
}

test "an overdue copy is lent from the day of the press" {
  tab = open_copies()
  wait(72h)
  expect states(tab)[0] == "1 day overdue" and tab.is_disabled("Lend Print 1")
  pass_on(tab, "Print 1")
  expect tab.value("Print 1: due back") == "2027-03-25"
}
