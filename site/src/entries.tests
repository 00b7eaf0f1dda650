// The top of app.tests says when the example's copies come free.
import test_tabs { BrowserTab, css, open_tab }
import ./steps { open_copies, open_section, press_each, states, type_and_leave, waits }

with test_tabs

test "a new print copy is on the shelf until it's given a due date" {
  tab = open_copies()
  tab.click("Add a print copy")
  expect tab.is_visible("Amara has Print 4 from Mar 1, 2027 to Mar 27, 2027")
  expect waits(tab)[1] == "in 72 days"
  type_and_leave(tab, "Print 4: due back", "2027-05-20")
  expect waits(tab)[1] == "in 90 days"
  type_and_leave(tab, "Print 4: due back", "")
  expect waits(tab)[1] == "in 72 days"
}

test "each copy says where it is" {
  tab = open_copies()
  type_and_leave(tab, "Print 1: due back", "2027-02-20")
  type_and_leave(tab, "Print 2: due back", "2027-03-01")
  type_and_leave(tab, "Print 3: due back", "")
  type_and_leave(tab, "License 1: due back", "2027-02-20")
  expect states(tab) == ["9 days overdue", "due today", "on the shelf", "available"]
  type_and_leave(tab, "License 1: loans left", "0")
  expect states(tab)[3] == "expired" and tab.count(css(".bar.license")) == 0
}

test "readers whom the licenses can't reach are told so, and get no date" {
  tab = open_copies()
  for name in ["Print 3", "Print 2", "Print 1"] { tab.click("Remove {name}") }
  expect tab.texts(css(".answer h2")) == ["Nadia won't get a turn: the licenses run out first."]
  expect tab.texts(css(".stamp .date")) == ["No date", "No date", "No date"]
  expect tab.is_visible("The licenses expire with 12 readers still waiting.")
  tab.click("Remove License 1")
  expect tab.texts(css(".answer h2")) == ["There's no copy to wait for yet."]
  tab.click("Add a license")
  expect waits(tab) == ["in 260 days", "in 273 days", "in 273 days"]
}

test "a due date at the end of the calendar doesn't break the page" {
  tab = open_copies()
  for name in ["Print 3", "Print 2"] { tab.click("Remove {name}") }
  type_and_leave(tab, "Print 1: due back", "9999-12-31")
  expect tab.texts(css(".stamp.typical .date")) == ["after 9999"]
  expect tab.count(css(".bar")) == 14
}

// Nadia has the fourth turn of Print 3, which is due in 17 days.
test "each of the loan's terms moves the dates" {
  tab = open_section("Loans")
  type_and_leave(tab, "Loan length", "28")
  expect waits(tab) == ["in 103 days", "in 119 days", "in 135 days"]
  type_and_leave(tab, "Typical lateness", "5")
  expect waits(tab) == ["in 111 days", "in 127 days", "in 143 days"]
  type_and_leave(tab, "Time to pick up", "0")
  expect waits(tab) == ["in 105 days", "in 121 days", "in 137 days"]
  type_and_leave(tab, "Give or take", "5")
  expect waits(tab) == ["in 101 days", "in 121 days", "in 141 days"]
  expect tab.texts(css(".assumptions li")) == [
    "Early: on its due date",
    "Typical: 5 days after its due date",
    "Late: 10 days after its due date",
  ]
}

test "a loan of no days is refused, with the reason" {
  tab = open_section("Loans")
  type_and_leave(tab, "Loan length", "0")
  expect tab.has_text(css("#notices"), "Loan length: Value must be greater than or equal to 1.")
  expect tab.value("Loan length") == "21" and waits(tab)[1] == "in 98 days"
}

fn open_in_window(width: Int, height: Int) -> BrowserTab {
  tab = open_tab("/")
  tab.resize(width, height)
  tab
}

fn row_height(tab: BrowserTab) -> F64 { tab.bounding_box(css("[role=tablist]")).height }

test "on a laptop, the row of tabs keeps its height whichever is open" {
  tab = open_in_window(1366, 650)
  at_first = row_height(tab)
  for (section, field) in [
    ("Copies (4)", "Print 1: due back"),
    ("Loans", "Loan length"),
    ("Queue (14)", "Readers waiting"),
  ] {
    tab.click(section)
    expect tab.is_visible(field) and row_height(tab) == at_first
    expect waits(tab) == ["in 82 days", "in 98 days", "in 114 days"]
  }
}

test "on a laptop, the copies can be opened after a term is changed" {
  tab = open_in_window(1366, 650)
  at_first = row_height(tab)
  tab.click("Loans")
  tab.type("Time to pick up", "0")
  tab.click("Copies (4)")
  expect tab.is_visible("Print 1: due back") and row_height(tab) == at_first
  expect waits(tab) == ["in 76 days", "in 92 days", "in 108 days"]
}

test "the terms can be opened from a list of six copies" {
  tab = open_in_window(1280, 800)
  at_first = row_height(tab)
  tab.click("Copies (4)")
  for _ in 0..2 { tab.click("Add a print copy") }
  expect row_height(tab) == at_first
  expect waits(tab) == ["in 44 days", "in 52 days", "in 60 days"]
  tab.click("Loans")
  type_and_leave(tab, "Loan length", "14")
  expect waits(tab) == ["in 31 days", "in 39 days", "in 47 days"]
}

test "the queue can be opened from a list of 26 copies, on a large screen or a phone" {
  set_time_limit(120s)
  (width, height) = each((1920, 1080), (390, 800))
  tab = open_in_window(width, height)
  at_first = row_height(tab)
  tab.click("Copies (4)")
  for _ in 0..22 { tab.click("Add a print copy") }
  expect row_height(tab) == at_first
  tab.click("Queue (14)")
  type_and_leave(tab, "Readers waiting", "300")
  expect waits(tab) == ["in 243 days", "in 291 days", "in 339 days"]
}

test "removing a copy takes that one, and the others keep their due dates" {
  tab = open_copies()
  tab.click("Remove Print 2")
  expect states(tab) == ["due in 2 days", "due in 17 days", "due in 7 days"]
}

test "an entry changes its own copy alone, after others have come and gone" {
  tab = open_copies()
  for button in ["Remove Print 1", "Add a license", "Add a print copy"] { tab.click(button) }
  type_and_leave(tab, "License 2: loans left", "5")
  type_and_leave(tab, "License 2: due back", "2027-03-04")
  expect tab.value("License 1: loans left") == "2"
  expect tab.texts(css(".lane-name small")) == ["2 loans left", "5 loans left"]
  expect states(tab)
    == ["due in 9 days", "due in 17 days", "due in 7 days", "due in 3 days", "on the shelf"]
}

test "stepping the count down and back up drops nobody" {
  tab = open_tab("/")
  tab.focus("Readers waiting")
  press_each(tab, "down up enter")
  expect tab.texts(css(".answer h2")) == ["Nadia can expect a turn in 98 days."]
}
