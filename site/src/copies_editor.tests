// Editing the copies. circulation.tests has Returned and Lend, and the top of app.tests says when
// the example's copies come free.
import test_tabs { css }
import ./steps { open_copies, states, type_and_leave, waits }

with test_tabs

test "a new print copy is on the shelf until it's given a due date" {
  tab = open_copies()
  tab.click("Add a print copy")
  expect tab.is_visible("Amara has Print 4 from Mar 1, 2027 to Mar 27, 2027")
  expect waits(tab)[1] == "in 72 days"
  type_and_leave(tab, "Print 4: due back", "2027-05-20")
  expect waits(tab)[1] == "in 90 days"
  type_and_leave(tab, "Print 4: due back", "")
  expect waits(tab)[1] == "in 72 days"
}

test "each copy says where it is" {
  tab = open_copies()
  type_and_leave(tab, "Print 1: due back", "2027-02-20")
  type_and_leave(tab, "Print 2: due back", "2027-03-01")
  type_and_leave(tab, "Print 3: due back", "")
  type_and_leave(tab, "License 1: due back", "2027-02-20")
  expect states(tab) == ["9 days overdue", "due today", "on the shelf", "available"]
  type_and_leave(tab, "License 1: loans left", "0")
  expect states(tab)[3] == "expired" and tab.count(css(".bar.license")) == 0
}

test "readers whom the licenses can't reach are told so, and get no date" {
  tab = open_copies()
  for name in ["Print 3", "Print 2", "Print 1"] { tab.click("Remove {name}") }
  expect tab.texts(css(".answer h2")) == ["Nadia won't get a turn: the licenses run out first."]
  expect tab.texts(css(".stamp .date")) == ["No date", "No date", "No date"]
  expect tab.is_visible("The licenses expire with 12 readers still waiting.")
  tab.click("Remove License 1")
  expect tab.texts(css(".answer h2")) == ["There's no copy to wait for yet."]
  tab.click("Add a license")
  expect waits(tab) == ["in 260 days", "in 273 days", "in 273 days"]
}

test "a due date at the end of the calendar doesn't break the page" {
  tab = open_copies()
  for name in ["Print 3", "Print 2"] { tab.click("Remove {name}") }
  type_and_leave(tab, "Print 1: due back", "9999-12-31")
  expect tab.texts(css(".stamp.typical .date")) == ["after 9999"]
  expect tab.count(css(".bar")) == 14
}

test "removing a copy takes that one, and the others keep their due dates" {
  tab = open_copies()
  tab.click("Remove Print 2")
  expect states(tab) == ["due in 2 days", "due in 17 days", "due in 7 days"]
}

test "an entry changes its own copy alone, after others have come and gone" {
  tab = open_copies()
  for button in ["Remove Print 1", "Add a license", "Add a print copy"] { tab.click(button) }
  type_and_leave(tab, "License 2: loans left", "5")
  type_and_leave(tab, "License 2: due back", "2027-03-04")
  expect tab.value("License 1: loans left") == "2"
  expect tab.texts(css(".lane-name small")) == ["2 loans left", "5 loans left"]
  expect states(tab)
    == ["due in 9 days", "due in 17 days", "due in 7 days", "due in 3 days", "on the shelf"]
}
