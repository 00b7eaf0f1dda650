// The top of app.tests says when the example's copies come free.
import test_tabs { css }
import ./steps { open_section, type_and_leave, waits }

with test_tabs

// Nadia has the fourth turn of Print 3, which is due in 17 days.
test "each of the loan's terms moves the dates" {
  tab = open_section("Loans")
  type_and_leave(tab, "Loan length", "28")
  expect waits(tab) == ["in 103 days", "in 119 days", "in 135 days"]
  type_and_leave(tab, "Typical lateness", "5")
  expect waits(tab) == ["in 111 days", "in 127 days", "in 143 days"]
  type_and_leave(tab, "Time to pick up", "0")
  expect waits(tab) == ["in 105 days", "in 121 days", "in 137 days"]
  type_and_leave(tab, "Give or take", "5")
  expect waits(tab) == ["in 101 days", "in 121 days", "in 141 days"]
  expect tab.texts(css(".assumptions li")) == [
    "Early: on its due date",
    "Typical: 5 days after its due date",
    "Late: 10 days after its due date",
  ]
}
