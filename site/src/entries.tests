// The top of app.tests says when the example's copies come free.
import test_tabs { BrowserTab, css, open_tab }

with test_tabs

fn open_section(label: Str) -> BrowserTab {
  tab = open_tab("/")
  tab.click(label)
  tab
}

fn enter(tab: BrowserTab, field: Str, text: Str) {
  tab.type(field, text)
  tab.press("tab")
}

fn waits(tab: BrowserTab) -> List<Text> { tab.texts(css(".stamp .wait")) }

test "a new print copy is on the shelf until it's given a due date" {
  tab = open_section("Copies (4)")
  tab.click("Add a print copy")
  expect tab.is_visible("Amara has Print 4 from Mar 1, 2027 to Mar 27, 2027")
  expect waits(tab)[1] == "in 72 days"
  enter(tab, "Print 4: due back", "2027-05-20")
  expect waits(tab)[1] == "in 90 days"
  enter(tab, "Print 4: due back", "")
  expect waits(tab)[1] == "in 72 days"
}

test "each copy says where it is" {
  tab = open_section("Copies (4)")
  enter(tab, "Print 1: due back", "2027-02-20")
  enter(tab, "Print 2: due back", "2027-03-01")
  enter(tab, "Print 3: due back", "")
  enter(tab, "License 1: due back", "2027-02-20")
  expect tab.texts(css(".state")) == ["9 days overdue", "due today", "on the shelf", "available"]
  enter(tab, "License 1: loans left", "0")
  expect tab.texts(css(".state"))[3] == "expired" and tab.count(css(".bar.license")) == 0
}

test "readers whom the licenses can't reach are told so, and get no date" {
  tab = open_section("Copies (4)")
  for name in ["Print 3", "Print 2", "Print 1"] { tab.click("Remove {name}") }
  expect tab.texts(css(".answer h2")) == ["Nadia won't get a turn: the licenses run out first."]
  expect tab.texts(css(".stamp .date")) == ["No date", "No date", "No date"]
  expect tab.is_visible("The licenses expire with 12 readers still waiting.")
  tab.click("Remove License 1")
  expect tab.texts(css(".answer h2")) == ["There's no copy to wait for yet."]
  tab.click("Add a license")
  expect waits(tab) == ["in 260 days", "in 273 days", "in 273 days"]
}

test "a due date at the end of the calendar doesn't break the page" {
  tab = open_section("Copies (4)")
  for name in ["Print 3", "Print 2"] { tab.click("Remove {name}") }
  enter(tab, "Print 1: due back", "9999-12-31")
  expect tab.texts(css(".stamp.typical .date")) == ["after 9999"]
  expect tab.count(css(".bar")) == 14
}

// Nadia has the fourth turn of Print 3, which is due in 17 days.
test "each of the loan's terms moves the dates" {
  tab = open_section("Loans")
  enter(tab, "Loan length", "28")
  expect waits(tab) == ["in 103 days", "in 119 days", "in 135 days"]
  enter(tab, "Typical lateness", "5")
  expect waits(tab) == ["in 111 days", "in 127 days", "in 143 days"]
  enter(tab, "Time to pick up", "0")
  expect waits(tab) == ["in 105 days", "in 121 days", "in 137 days"]
  enter(tab, "Give or take", "5")
  expect waits(tab) == ["in 101 days", "in 121 days", "in 141 days"]
  expect tab.texts(css(".assumptions li")) == [
    "Early: on its due date",
    "Typical: 5 days after its due date",
    "Late: 10 days after its due date",
  ]
}

test "a loan of no days is refused, with the reason" {
  tab = open_section("Loans")
  enter(tab, "Loan length", "0")
  expect tab.has_text(css("#notices"), "Loan length: Value must be greater than or equal to 1.")
  expect tab.value("Loan length") == "21" and waits(tab)[1] == "in 98 days"
}
