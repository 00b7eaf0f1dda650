// By its target's day, a new print copy serves two of Dune's readers and a license three. For Emma,
// those are one and two.
import test_tabs { BrowserTab, becomes_true, css, open_tab, wait }
import ./library { Library }
import ./samples { queue_of }
import ./steps { enter, notices, open_library, open_two_books, press_each, titles, waits }
import ./waitlist { Waitlist }

with test_tabs

// What each row says to buy, its cost, and how many would still miss.
fn advice(tab: BrowserTab) -> List<Text> {
  cells = tab.texts(css("#all-books :is(.buy span, td:nth-child(7), td:nth-child(8))"))
  cells.chunks(3).map(row => row.join(" | "))
}

// The cost, any budget left, and how many miss before and after.
fn totals(tab: BrowserTab) -> List<Text> { tab.texts(css(".totals dd")) }

test "with no budget, everyone is brought within their target as cheaply as can be" {
  tab = open_two_books()
  expect tab.value("Budget") == "" and totals(tab) == ["$231", "11", "0"]
  expect tab.texts(css(".totals dt")) == ["Total cost", "Miss before", "Miss after"]
  expect advice(tab) == ["2 print copies and 1 license | $111 | 0", "2 licenses | $120 | 0"]
  tab.click(css(".segmented button", text: "Early"))
  expect advice(tab)[0] == "3 print copies | $84 | 0" and totals(tab)[0] == "$204"
  tab.click(css(".segmented button", text: "Late"))
  expect advice(tab)[0] == "4 print copies | $112 | 0" and totals(tab)[0] == "$232"
}

test "each budget goes where it helps the most readers" {
  tab = open_two_books()
  (nothing, all_of_dune) = ("Nothing | $0 | 4", "2 print copies and 1 license | $111 | 0")
  cases: List<(Text, Text, Text, Text)> = [
    ("0", "Nothing | $0 | 7", nothing, "$0 $0 11 11"),
    ("27.99", "Nothing | $0 | 7", nothing, "$0 $27.99 11 11"),
    ("54.99", "1 print copy | $28 | 5", nothing, "$28 $26.99 11 9"),
    ("55", "1 license | $55 | 4", nothing, "$55 $0 11 8"),
    ("83", "1 print copy and 1 license | $83 | 2", nothing, "$83 $0 11 6"),
    ("150", all_of_dune, "1 print copy | $30 | 3", "$141 $9 11 3"),
    ("200", all_of_dune, "1 license | $60 | 2", "$171 $29 11 2"),
    ("1000000", all_of_dune, "2 licenses | $120 | 0", "$231 $999,769 11 0"),
  ]

  for (budget, dune, emma, sums) in cases {
    enter(tab, "Budget", budget)
    expect advice(tab) == [dune, emma] and totals(tab).join(" ") == sums
  }

  enter(tab, "Budget", "0")
  enter(tab, "Price of a copy", "0")
  expect advice(tab) == ["Nothing | $0 | 7", "4 print copies | $0 | 0"]
  expect totals(tab) == ["$0", "$0", "11", "7"]
}

test "the budget is saved, can be undone or made blank, and outlasts an entry that's refused" {
  tab = open_two_books()
  enter(tab, "Budget", "200")
  tab.reload()
  for entry in ["12.345", "-1"] {
    enter(tab, "Budget", entry)
    tab.click("Book")
    expect tab.value("Budget") == "200.00" and totals(tab) == ["$171", "$29", "11", "2"]
  }

  enter(tab, "Budget", "")
  expect totals(tab) == ["$231", "11", "0"]
  tab.click("Undo")
  expect tab.value("Budget") == "200.00" and tab.value("Book") == "Emma"
}

// A browser reports the text of such a field as blank.
test "a budget that isn't a number doesn't lift the limit" {
  tab = open_tab("/")
  enter(tab, "Budget", "50")
  for key in ["e", each("enter", "tab")] { tab.press(key) }
  tab.click("Book")
  expect totals(tab) == ["$28", "$22", "7", "5"]
}

test "a row's purchases can be shown on the chart, and the order can be copied" {
  tab = open_two_books()
  enter(tab, "Budget", "150")
  table = tab.texts(css("#all-books :is(td, dd)"))
  tab.press_in("Show on the chart: Dune", "enter")
  expect tab.value("Book") == "Dune" and tab.is_focused("Chart of loans")
  expect tab.texts(css(".stepper span")) == ["+2 print", "+1 license", "21-day loans"]
  expect tab.texts(css(".what-if .result")) == ["Nadia: Apr 12, 2027, 56 days sooner, for $111."]
  expect tab.texts(css("#all-books :is(td, dd)")) == table and tab.is_visible("Copies (4)")
  tab.click("Copy the order")
  expect tab.copied()
    == "Dune: 2 print copies and 1 license, $111\nEmma: 1 print copy, $30\nTotal: $141"
  tab.type("Open book", "Emma")
  expect tab.texts(css(".stepper span")) == ["+0 print", "+0 licenses", "21-day loans"]
  expect waits(tab) == ["in 110 days", "in 130 days", "in 150 days"]
  enter(tab, "Budget", "55")
  tab.click("Copy the order")
  expect tab.copied() == "Dune: 1 license, $55\nTotal: $55"
  expect tab.count("Show on the chart: Emma") == 0
}

test "a book with no copies gets licenses, until its target has passed" {
  tab = open_two_books()
  tab.click("Add a book")
  enter(tab, "Book", "Ulysses")
  enter(tab, "Readers waiting", "3")
  enter(tab, "Target in days", "5")
  expect advice(tab)[2] == "3 licenses | $180 | 0" and totals(tab) == ["$411", "14", "0"]
  enter(tab, "Target date", "2027-02-28")
  expect advice(tab)[2] == "Nothing: the target has passed | $0 | 3"
  expect totals(tab) == ["$231", "14", "3"]
  enter(tab, "Target date", "2027-03-01")
  expect advice(tab)[2] == "3 licenses | $180 | 0"
  wait(24h)
  expect advice(tab)[2] == "Nothing: the target has passed | $0 | 3"
}

test "a budget doesn't touch the example, and outlasts it" {
  tab = open_tab("/")
  enter(tab, "Budget", "50")
  tab.click("Add a book")
  expect titles(tab) == ["Untitled (book 1)"] and totals(tab) == ["$0", "$50", "0", "0"]
}

// With no copies and the usual terms, $28 brings two readers within the target, and $55 three.
test "the longest lists are shared in the background, and an outdated answer is never shown" {
  set_time_limit(120s)
  longest = Waitlist(readers: queue_of(500))
  var library = Library(longest)
  for id in 1..30 {
    library.add_book(longest)
    library.change_book(id, list => list.resize_queue(500))
  }

  tab = open_library(library)
  expect becomes_true(2s, () => totals(tab) == ["$210,000", "15,000", "0"])
  expect advice(tab) == List.filled(30, Text("250 print copies | $7,000 | 0"))

  // A name makes no difference to what's needed.
  enter(tab, "Name of the 2nd reader", "Pia")
  expect totals(tab) == ["$210,000", "15,000", "0"]

  enter(tab, "Budget", "100000")
  enter(tab, "Budget", "7055")
  expect tab.is_visible("Working out what to buy…") and tab.count(css("#all-books .buy")) == 0
  tab.click("Copy the order")
  expect becomes_true(2s, () => totals(tab) == ["$7,055", "$0", "15,000", "14,497"])
  expect (tab.copied() else "").ends_with("Total: $7,055")
}

test "a budget may have a comma between its thousands, and an empty order is just its total" {
  tab = open_tab("/")
  tab.focus("Budget")
  press_each(tab, "1 , 0 0 0 enter")
  expect notices(tab).is_empty() and totals(tab)[..2] == ["$111", "$889"]
  enter(tab, "Budget", "0")
  tab.click("Copy the order")
  expect tab.copied() == "Total: $0"
  expect notices(tab).size == 1
  expect tab.is_visible("The order is copied, ready to paste into a message.")
}
