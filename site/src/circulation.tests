// Returns and loans. The top of app.tests says when the example's copies come free.
import random
import test_tabs { BrowserTab, css, open_blank_tab, open_tab, wait }
import time { Date }
import ./steps {
  bars, enter, is_stored, open_copies, open_list, open_two_books, press_each, save_elsewhere,
  saved_library, states, waits,
}
import ./waitlist { Holding, Reader, Waitlist }

with test_tabs

fn waits_at(tab: BrowserTab, place: Size) -> List<Text> {
  tab.type("Place in line", "{place}")
  waits(tab)
}

fn pass_on(tab: BrowserTab, name: Str) {
  tab.click("Returned {name}")
  tab.click("Lend {name}")
}

// The chosen reader's place and name.
fn is_chosen(tab: BrowserTab, place: Str, name: Str) -> Bool {
  tab.attribute("Place in line", "aria-valuetext") == "{place}, {name}"
}

// The rows are counted from 1.
fn has_focus(tab: BrowserTab, row: Int) -> Bool {
  tab.is_focused(css(".copies li:nth-child({row}) .circulation"))
}

test "a returned print copy is on the shelf, and ready for the first in line" {
  tab = open_copies()
  tab.click("Returned Print 1")
  expect states(tab) == ["on the shelf", "due in 9 days", "due in 17 days", "due in 7 days"]
  expect tab.value("Print 1: due back") == "" and tab.is_disabled("Returned Print 1")
  expect tab.is_visible("Queue (14)") and waits_at(tab, 0) == ["today", "today", "today"]
}

test "a returned license keeps its loans, and the return is saved and is one step" {
  tab = open_copies()
  tab.press_in("Returned License 1", each("enter", "space"))
  expect has_focus(tab, 4)
  expect states(tab)[3] == "available" and tab.value("License 1: loans left") == "2"
  expect states(open_copies())[3] == "available"
  tab.click("Undo")
  expect tab.value("License 1: due back") == "2027-03-08" and tab.is_disabled("Undo")
}

test "a loan takes the first in line, and the rest move up" {
  tab = open_copies()
  pass_on(tab, "Print 1")
  expect tab.is_visible("Print 1 is lent to Amara, due Mar 22, 2027.")
  expect tab.is_visible("Queue (13)") and bars(tab).has("1 Ben")
  expect waits_at(tab, 0) == ["in 6 days", "in 7 days", "in 7 days"]
  expect is_chosen(tab, "1st", "Ben")
  expect waits_at(tab, 12) == ["in 82 days", "in 98 days", "in 114 days"]
  expect is_chosen(tab, "13th", "Nadia") and tab.texts(css(".everyone tbody button"))[0] == "Ben"
  expect states(tab) == ["due in 21 days", "due in 9 days", "due in 17 days", "due in 7 days"]
}

test "each press is one step, and the reader's name isn't kept" {
  tab = open_copies()
  pass_on(tab, "Print 1")
  tab.click("Undo")
  expect tab.is_visible("Queue (14)") and bars(tab).has("1 Amara")
  expect states(tab)[0] == "on the shelf" and is_stored(tab, "Amara")
  tab.click("Undo")
  expect tab.value("Print 1: due back") == "2027-03-03" and tab.is_disabled("Undo")
  for _ in 0..2 { tab.click("Redo") }
  tab.reload()
  tab.click("Copies (4)")
  expect tab.is_visible("Queue (13)") and tab.value("Print 1: due back") == "2027-03-22"
  expect not is_stored(tab, "Amara")
}

test "a loan of a license uses up one of its loans, and one Undo brings that back" {
  tab = open_copies()
  pass_on(tab, "License 1")
  expect tab.is_visible("License 1 is lent to Amara, due Mar 22, 2027.")
  expect tab.value("License 1: due back") == "2027-03-22"
  expect tab.value("License 1: loans left") == "1" and tab.is_visible("Queue (13)")
  expect waits_at(tab, 0) == ["tomorrow", "in 5 days", "in 9 days"] and is_chosen(tab, "1st", "Ben")
  tab.click("Undo")
  expect bars(tab).has("1 Amara") and tab.value("License 1: due back") == ""
  expect tab.value("License 1: loans left") == "2"
}

test "a loan lasts for the book's loan length, whatever the what-if, and needs a reader" {
  tab = open_tab("/")
  tab.click("Add a book")
  enter(tab, "Readers waiting", "3")
  tab.click("Loans")
  enter(tab, "Loan length", "14")
  for step in ["Copies (0)", "Add a print copy", "Add a print copy"] { tab.click(step) }
  tab.click("Loans a day shorter")
  tab.click("Lend Print 2")
  expect tab.is_visible("Print 2 is lent to Reader 1, due Mar 15, 2027.")
  expect states(tab) == ["on the shelf", "due in 14 days"] and tab.is_visible("13-day loans")
  expect is_chosen(tab, "2nd", "Reader 2") and tab.is_enabled("Lend Print 1")
  expect waits(tab) == ["in 13 days", "in 17 days", "in 21 days"]
  tab.click("Queue (2)")
  enter(tab, "Readers waiting", "0")
  tab.click("Copies (2)")
  expect tab.is_disabled("Lend Print 1")
}

test "the keyboard returns and lends, and the chosen reader stays unless they got the copy" {
  tab = open_copies()
  tab.click(css(".bar", text: "4 Dev"))
  tab.click(css(".segmented button", text: "Late"))

  // Asking for a size moves this to Chromium, which takes the focus from a disabled button.
  expect tab.bounding_box("Returned Print 2").height > 0.0
  tab.press_in("Returned Print 2", "enter")
  expect has_focus(tab, 2)
  tab.press("tab")
  expect tab.is_focused("Lend Print 2")
  tab.press("space")
  expect has_focus(tab, 2) and is_chosen(tab, "3rd", "Dev")
  expect tab.texts(css(".segmented [aria-pressed=true]")) == ["Late"]
  tab.click(css(".bar", text: "1 Ben"))
  pass_on(tab, "Print 3")
  expect is_chosen(tab, "12th", "Nadia")
}

test "a loan reaches another tab's table, and no other book" {
  (tab, other) = (open_two_books(), open_copies())
  tab.click("Copies (1)")
  tab.click("Lend Print 1")
  for one in [tab, other] {
    cells = one.texts(css("#all-books tbody tr:nth-child(2 of tr:has(.link)) td"))
    expect cells[..5] == ["Emma", "5", "1", "128 days", "4"]
  }

  expect other.value("Book") == "Dune" and other.is_visible("Queue (14)")
  expect bars(other).has("1 Amara") and other.value("Print 1: due back") == "2027-03-03"
}

test "an overdue copy is lent from the day of the press" {
  tab = open_copies()
  wait(72h)
  expect states(tab)[0] == "1 day overdue" and tab.is_disabled("Lend Print 1")
  pass_on(tab, "Print 1")
  expect tab.value("Print 1: due back") == "2027-03-25"
}

// The clock starts at 9:00, and the page looks at it once a minute.
test "a loan just after midnight counts from the new day" {
  tab = open_blank_tab()
  wait(15h - 10s)
  tab.visit("/")
  for step in ["Copies (4)", "Returned Print 1"] { tab.click(step) }
  wait(20s)
  expect states(tab)[1] == "due in 9 days"
  tab.click("Lend Print 1")
  expect tab.is_visible("Print 1 is lent to Amara, due Mar 23, 2027.")
  expect states(tab)[..2] == ["due in 21 days", "due in 8 days"]
}

test "a double click, or an Enter that's held or repeated, is one press" {
  tab = open_copies()

  // Asking for a size moves this to Chromium.
  expect tab.bounding_box("Returned Print 1").height > 0.0
  is_by_mouse = each(true, false)
  for (button, readers) in [("Returned Print 1", 14), ("Lend Print 1", 13)] {
    if is_by_mouse {
      tab.double_click(button)
    } else {
      tab.focus(button)
      tab.key_down("enter")
      tab.key_repeat("enter")
      tab.key_up("enter")
      tab.press("enter")
    }

    expect tab.is_visible("Queue ({readers})") and tab.is_disabled(button) and has_focus(tab, 1)
  }
}

test "an entry that's still being typed is saved before the press, and can't overwrite it" {
  tab = open_copies()
  tab.focus("License 1: due back")
  press_each(tab, "4 2 5")
  tab.click("Returned License 1")
  expect tab.value("License 1: due back") == "" and states(tab)[3] == "available"
  tab.type("License 1: loans left", "9")
  tab.click("Lend License 1")
  expect tab.value("License 1: loans left") == "8" and states(tab)[3] == "due in 21 days"
}

// Print 2 is on the shelf, and then another tab makes a change that this one doesn't hear of.
fn open_stale(make_change: pure fn(edit Waitlist)) -> BrowserTab {
  tab = open_copies()
  tab.click("Returned Print 2")
  var changed = saved_library(tab)
  changed.change_book(0, make_change)
  save_elsewhere(tab, changed, is_heard: false)
  tab
}

test "the notice names the reader and the copy as they are after another tab's change" {
  tab = open_stale(list => {
    list.remove_reader(0)
    list.remove_holding(0)
  })

  tab.click("Lend Print 2")
  expect tab.is_visible("Print 1 is lent to Ben, due Mar 22, 2027.") and has_focus(tab, 1)
  tab.click("Undo")
  expect tab.is_visible("Queue (13)") and tab.is_disabled("Undo")
}

const first_day: Date = Date.of(2027, 3, 1) else panic("that's a real date")

type Obstacle = lent | removed | empty_queue

test "a loan that another tab has made impossible changes nothing, and the page says so" {
  obstacle = Obstacle.all[each(0..Obstacle.all.size)]
  tab = open_stale(list => match obstacle {
    :lent => { list.lend(1, first_day) }
    :removed => list.remove_holding(1)
    :empty_queue => list.resize_queue(0)
  })

  before = saved_library(tab)
  tab.click("Lend Print 2")
  expect tab.is_visible("Print 2 wasn't lent. Another tab may have changed the list.")
  expect tab.count(css(".toast")) == 1
  expect saved_library(tab) == before and tab.is_disabled("Undo")
}

// The days count from March 1.
data Item { name: Text, due: Int? = none, loans_left: Int? = none }
data Shelf { queue: List<Text>, items: List<Item> }

fn date_on(day: Int) -> Date {
  first_day.plus_days(day) else panic("the date is out of range")
}

test "two tabs agree with a plain shelf, through any returns, loans and days" {
  set_time_limit(120s)
  var shelf = Shelf {
    queue: ["Amara", "Ben", "Chloe", "Dev", "Elena"],
    items: [Item { name: "Print 1" }, Item { name: "License 1", loans_left: 2 }],
  }

  var list = Waitlist(readers: shelf.queue.map(name => Reader { id: 0, name }), holdings: [
    Holding { id: 0, format: :print },
    Holding { id: 0, format: :electronic(2) },
  ])
  list.terms.loan_days = 1
  first = open_list(list)
  tabs = [first, open_tab("/")]
  for tab in tabs { tab.click("Copies (2)") }
  var rng = random.new(each(0..4)), day = 0
  for round in 1..=24 {
    if round % 9 == 0 {
      wait(24h)
      day += 1
    }

    (tab, at, before) = (tabs[rng.below(2)], rng.below(2), copy shelf)
    Item { name, due, loans_left } = before.items[at]
    is_out = due is some(back) and (loans_left is none or back > day)
    can_lend = not is_out and loans_left != 0 and not shelf.queue.is_empty()
    expect tab.is_enabled("Lend {name}") == can_lend
    expect tab.is_enabled("Returned {name}") == (due is not none)
    if can_lend {
      tab.click("Lend {name}")
      _ = shelf.queue.remove(0)
      shelf.items[at] = Item { name, due: day + 1, loans_left: loans_left.map(left => left - 1) }
    } else if due is not none {
      tab.click("Returned {name}")
      shelf.items[at].due = none
    }

    if shelf != before and rng.below(4) == 0 {
      tab.click("Undo")
      shelf = before
    }

    expect saved_library(tab).books[0].list.readers.map(reader => reader.name) == shelf.queue
    for one in tabs {
      for item in shelf.items {
        expect Date.parse(one.value("{item.name}: due back")) == item.due.map(date_on)
      }

      expect one.value("License 1: loans left").to_int() == shelf.items[1].loans_left
    }
  }
}

test "the buttons fit a phone, and so does the notice for a name of any length" {
  tab = open_blank_tab()
  tab.add_touch_screen()
  tab.resize(320, 700)
  tab.visit("/")
  enter(tab, "Name of the 1st reader", "W".repeat(200))
  tab.tap("Copies (4)")
  tab.tap("Returned License 1")
  tab.tap("Lend License 1")
  expect tab.is_visible("Queue (13)") and has_focus(tab, 4)
  boxes = tab.bounding_boxes(css(".circulation button, .toast"))
  expect boxes.size == 9
  expect boxes.all(box => box.x >= 0.0 and box.x + box.width <= 320.0 and box.height >= 24.0)
  for part in ["html", ".entries", ".toast"] { expect not tab.overflows_horizontally(css(part)) }
}
