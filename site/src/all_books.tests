// The top of app.tests says when the example's copies come free, and steps.tests does for Emma's.
import test_tabs { BrowserTab, css, open_tab, wait }
import ./steps { enter, open_two_books }

with test_tabs

// The cells of one book's row, which is counted from 1.
fn cells(tab: BrowserTab, row: Int) -> List<Text> {
  tab.texts(css("#all-books tbody tr:nth-child({row} of tr:has(.link)) td"))
}

fn standing_in(tab: BrowserTab, row: Int) -> List<Text> { cells(tab, row)[..5].list() }

test "each book has a row, which follows the outlook and ignores what-ifs and newcomers" {
  tab = open_two_books()
  tab.click("One more license")
  tab.type("Place in line", "6")
  expect standing_in(tab, 1) == ["Dune", "14", "4", "98 days", "7"]
  expect standing_in(tab, 2) == ["Emma", "6", "1", "130 days", "4"]
  tab.click(css(".segmented button", text: "Late"))
  expect standing_in(tab, 1) == ["Dune", "14", "4", "114 days", "8"]

  // Emma's second turn is on day 30, which meets its target.
  expect standing_in(tab, 2) == ["Emma", "6", "1", "150 days", "4"]
}

test "a reader with no turn coming misses the target" {
  tab = open_tab("/")
  tab.click("Add a book")
  expect standing_in(tab, 1) == ["Untitled (book 1)", "0", "0", "Nobody waiting", "0"]
  enter(tab, "Readers waiting", "3")
  expect standing_in(tab, 1)[1..] == ["3", "0", "Nobody has a date", "3"]
  tab.click("Copies (0)")
  tab.click("Add a license")
  enter(tab, "License 1: loans left", "2")
  expect standing_in(tab, 1)[1..] == ["3", "1", "No date for 1 reader", "1"]
}

test "a title opens its book, by the keyboard too" {
  tab = open_two_books()
  tab.press_in(css("#all-books button", text: "Dune"), "enter")
  expect tab.value("Book") == "Dune" and tab.is_focused("Open book")
  tab.press_in("All books and the budget", "enter")
  expect tab.is_focused(css("#all-books"))
}

test "the table keeps up with another tab, and with the date" {
  tab = open_two_books()
  enter(open_tab("/"), "Names to add", "Pia")
  expect tab.value("Book") == "Emma" and standing_in(tab, 1) == ["Dune", "15", "4", "109 days", "8"]
  wait(24h)
  expect standing_in(tab, 1) == ["Dune", "15", "4", "108 days", "8"]
}

test "the thirtieth book has its row too" {
  set_time_limit(120s)
  tab = open_tab("/")
  for _ in 0..31 { tab.click("Add a book") }
  expect tab.count(css("#all-books .link")) == 30 and cells(tab, 30)[0] == "Untitled (book 30)"
}
