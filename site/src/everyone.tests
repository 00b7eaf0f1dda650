// The top of app.tests says when the example's copies come free.
import test_tabs { css, open_tab, wait }
import ./steps { enter }

with test_tabs

test "the table has each reader's three dates, whatever is being tried on the chart" {
  tab = open_tab("/")
  tab.click("One more license")
  tab.click(css(".segmented button", text: "Late"))
  cells = tab.texts(css(".everyone tbody td"))
  expect cells.size == 14 * 5
  expect cells[..5] == ["1st", "Amara", "Mar 2, 2027", "Mar 6, 2027", "Mar 8, 2027"]
  expect cells[65..] == ["14th", "Nadia", "May 22, 2027", "Jun 7, 2027", "Jun 23, 2027"]
}

test "a reader who is found by name keeps their place, and can be asked about" {
  tab = open_tab("/")
  tab.type("Find a reader", "gra")
  wait(1s)
  expect tab.texts(css(".everyone tbody td"))
    == ["7th", "Grace", "Mar 31, 2027", "Apr 8, 2027", "Apr 16, 2027"]
  tab.click(css(".everyone button", text: "Grace"))
  expect tab.texts(css(".answer h2")) == ["Grace can expect a turn in 38 days."]
}

test "the table says when there's no date, or nobody" {
  tab = open_tab("/")
  tab.click("Remove this book")
  expect tab.is_visible("Nobody is waiting.")
  enter(tab, "Readers waiting", "1")
  expect tab.texts(css(".everyone tbody td"))
    == ["1st", "Reader 1", "No date", "No date", "No date"]
}
