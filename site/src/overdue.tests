// What the page says of an overdue print copy. A test's clock starts on March 1, 2027.
import test_tabs { BrowserTab, css, open_tab, wait }
import time { Date }
import ./library { Library }
import ./samples { queue_of }
import ./steps { enter, open_copies, open_copies_for_amara, open_library, open_section, waits }
import ./waitlist { Holding, Terms, Waitlist }

with test_tabs

// Two readers wait for one print copy, which is 10 days late, give or take 4. It goes round in 29,
// 33 or 37 days. The first reader is chosen.
fn open_small_list(due: Str) -> BrowserTab {
  tab = open_tab("/")
  tab.click("Remove this book")
  enter(tab, "Readers waiting", "2")
  tab.click("Loans")
  enter(tab, "Typical lateness", "10")
  tab.click("Copies (0)")
  tab.click("Add a print copy")
  enter(tab, "Print 1: due back", due)
  tab.type("Place in line", "0")
  tab
}

fn dates(tab: BrowserTab) -> List<Text> { tab.texts(css(".stamp .date")) }

test "before its late day, the dates, table and note count from a copy's real due date" {
  tab = open_small_list("2027-02-20")
  expect dates(tab) == ["Mar 1, 2027", "Mar 2, 2027", "Mar 6, 2027"]
  tab.type("Place in line", "1")
  expect dates(tab) == ["Mar 30, 2027", "Apr 4, 2027", "Apr 12, 2027"]
  cells = tab.texts(css(".everyone tbody td"))
  expect cells[2..5] == ["Mar 1, 2027", "Mar 2, 2027", "Mar 6, 2027"] and cells[7..] == dates(tab)
  tab.click("Copy a note for this reader")
  expect tab.copied()
    == "As of Mar 1, 2027, you're 2nd in line for this book. "
      + "We expect a copy to be ready around Apr 4, 2027. Depending on when others return it, "
      + "that could be any time from Mar 30, 2027 to Apr 12, 2027."
}

test "the chart counts from the real due date, and the cards advise no needless purchase" {
  tab = open_small_list("2027-02-20")
  expect tab.is_visible("Print 1: Expected back Mar 2, 2027")
  tab.type("Place in line", "1")
  expect tab.texts(css(".story")) == ["Reader 2 has Print 1 from Apr 4, 2027 to May 7, 2027."]
  enter(tab, "Target in days", "35")
  expect tab.texts(css(".option .amount")) == ["Not needed", "Not needed", "Not needed"]
}

test "an overdue copy's dates don't slip as the days pass, until its late day" {
  tab = open_small_list("2027-02-20")
  wait(24h)
  expect dates(tab) == ["Mar 2, 2027", "Mar 2, 2027", "Mar 6, 2027"]
  wait(72h)
  expect dates(tab) == ["Mar 5, 2027", "Mar 5, 2027", "Mar 6, 2027"]
  wait(24h)
  expect dates(tab) == ["Mar 6, 2027", "Mar 16, 2027", "Mar 20, 2027"]
}

test "from its late day on, early has a copy back today, and the others count it as due today" {
  tab = open_small_list("2027-02-16")
  expect dates(tab) == ["Mar 1, 2027", "Mar 1, 2027", "Mar 2, 2027"]
  for due in ["2027-02-15", "2026-12-31"] {
    enter(tab, "Print 1: due back", due)
    expect dates(tab) == ["Mar 1, 2027", "Mar 11, 2027", "Mar 15, 2027"]
  }
}

test "the Loans tab gives both rules for an overdue copy" {
  tab = open_section("Loans")
  expect tab.has_text(css(".assumptions"), "An overdue print copy counts from its real due date")
  expect tab.has_text(css(".assumptions"), "back today, and typical and late count it as due today")
}

test "a copy of the example that's two days overdue reaches the first reader sooner" {
  tab = open_copies()
  enter(tab, "Print 1: due back", "2027-02-27")
  expect waits(tab) == ["in 82 days", "in 98 days", "in 114 days"]
  expect tab.texts(css(".option .amount"))[..2] == ["4 more copies", "3 more licenses"]
  tab.type("Place in line", "0")
  expect dates(tab) == ["Mar 1, 2027", "Mar 2, 2027", "Mar 6, 2027"]
}

const caution = "A copy is overdue, so it may be later."

fn warning(name: Str, days: Str) -> Text {
  "These dates count on {name}, which is {days} overdue. Remove it if it's lost."
}

fn warnings(tab: BrowserTab) -> List<Text> { tab.texts(css(".answer .alert")) }

fn copied_note(tab: BrowserTab) -> Text {
  tab.click("Copy a note for this reader")
  tab.copied() else panic("the note was just copied")
}

test "from a copy's late day, the card and the note warn of it, whoever is chosen" {
  tab = open_copies_for_amara()
  enter(tab, "Print 1: due back", "2027-02-23")
  expect warnings(tab).is_empty() and waits(tab) == ["today", "today", "tomorrow"]
  enter(tab, "Print 1: due back", "2027-02-22")
  expect waits(tab) == ["today", "in 3 days", "in 7 days"]
  expect warnings(tab) == [warning("Print 1", "7 days")]
  expect copied_note(tab)
    == "As of Mar 1, 2027, you're 1st in line for “The Left Hand of Darkness”. "
      + "We expect a copy to be ready around Mar 4, 2027. Depending on when others return it, "
      + "that could be any time from Mar 1, 2027 to Mar 8, 2027. {caution}"
  tab.type("Place in line", "13")
  expect warnings(tab) == [warning("Print 1", "7 days")]
  expect waits(tab) == ["in 82 days", "in 98 days", "in 114 days"]
}

test "the warning names the most overdue print copy, or the first of equals, until none is left" {
  tab = open_copies_for_amara()
  for name in ["Print 1", "Print 3"] { enter(tab, "{name}: due back", "2027-02-01") }
  for name in ["Print 2", "License 1"] { enter(tab, "{name}: due back", "2026-12-31") }
  expect warnings(tab) == [warning("Print 2", "60 days")]
  tab.click("Returned Print 2")
  expect warnings(tab) == [warning("Print 1", "28 days")]
  for name in ["Print 1", "Print 3"] { tab.click("Returned {name}") }
  expect warnings(tab).is_empty() and not copied_note(tab).contains("overdue")
}

test "a copy that's due today brings no warning, even on its late day, until the night is over" {
  tab = open_copies_for_amara()
  enter(tab, "Print 1: due back", "2027-03-01")
  tab.click("Loans")
  for field in ["Typical lateness", "Give or take"] { enter(tab, field, "0") }
  tab.click("Copies (4)")
  expect warnings(tab).is_empty()
  enter(tab, "Print 1: due back", "2027-02-28")
  expect warnings(tab) == [warning("Print 1", "1 day")]
  tab.click("Undo")
  expect warnings(tab).is_empty()
  wait(24h)
  expect warnings(tab) == [warning("Print 1", "1 day")]
}

test "someone who joins today is warned too, until the lost copy is removed" {
  tab = open_copies_for_amara()
  enter(tab, "Print 1: due back", "2026-12-31")
  tab.type("Place in line", "14")
  expect copied_note(tab)
    == "As of Mar 1, 2027, you'd be 15th in line for “The Left Hand of Darkness”. "
      + "We expect a copy to be ready around Jun 16, 2027. Depending on when others return it, "
      + "that could be any time from May 28, 2027 to Jul 6, 2027. {caution}"
  expect warnings(tab) == [warning("Print 1", "60 days")]
  tab.click("Remove Print 1")
  expect warnings(tab).is_empty() and waits(tab) == ["in 140 days", "in 168 days", "in 196 days"]
}

type Few = Int where 0 <= it <= 3
type Behind = Int where -1 <= it <= 8
data Drawn { is_print: Bool, days_overdue: Behind? }
type Shelf = List<Drawn> where it.size <= 5

fn holding_for(drawn: Drawn) -> Holding {
  due = drawn.days_overdue.map(
    days => Date.of(2027, 3, 1)?.plus_days(-days) else panic("it's near")
  )
  Holding { id: 0, format: if drawn.is_print { :print } else { :electronic(2) }, due }
}

test "the card and the note warn just when the open book's dates rest on a long overdue copy" (
  shelf: Shelf,
  lateness: Few,
  spread: Few,
  readers: Few,
  button: Few,
) {
  var worst = 0, number = 0, expected = List<Text>()
  for drawn in shelf.filter(one => one.is_print) {
    number += 1
    if drawn.days_overdue is some(days) and days > worst and days >= lateness + spread {
      worst = days
      expected = [warning("Print {number}", if days == 1 { "1 day" } else { "{days} days" })]
    }
  }

  list = Waitlist(
    title: "Dune",
    readers: queue_of(readers),
    holdings: shelf.map(holding_for),
    terms: Terms { lateness, spread },
  )
  var library = Library(list)
  library.add_book(list)
  tab = open_library(library)
  if not shelf.is_empty() {
    tab.click(["Early", "Typical", "Late", "One more license"][button])
  }

  expect warnings(tab) == expected
  expect copied_note(tab).ends_with(". {caution}") == (worst > 0)
  tab.type("Open book", "Untitled (book 2)")
  expect warnings(tab).is_empty() and not copied_note(tab).contains("overdue")
}
