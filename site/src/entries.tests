// The Queue, Copies and Loans tabs, in windows of several sizes.
import test_tabs { BrowserTab, css, open_tab }
import ./steps { type_and_leave, waits }

with test_tabs

fn open_in_window(width: Int, height: Int) -> BrowserTab {
  tab = open_tab("/")
  tab.resize(width, height)
  tab
}

fn row_height(tab: BrowserTab) -> F64 { tab.bounding_box(css("[role=tablist]")).height }

test "on a laptop, the row of tabs keeps its height whichever is open" {
  tab = open_in_window(1366, 650)
  at_first = row_height(tab)
  for (section, field) in [
    ("Copies (4)", "Print 1: due back"),
    ("Loans", "Loan length"),
    ("Queue (14)", "Readers waiting"),
  ] {
    tab.click(section)
    expect tab.is_visible(field) and row_height(tab) == at_first
    expect waits(tab) == ["in 82 days", "in 98 days", "in 114 days"]
  }
}

test "on a laptop, the copies can be opened after a term is changed" {
  tab = open_in_window(1366, 650)
  at_first = row_height(tab)
  tab.click("Loans")
  tab.type("Time to pick up", "0")
  tab.click("Copies (4)")
  expect tab.is_visible("Print 1: due back") and row_height(tab) == at_first
  expect waits(tab) == ["in 76 days", "in 92 days", "in 108 days"]
}

test "the terms can be opened from a list of six copies" {
  tab = open_in_window(1280, 800)
  at_first = row_height(tab)
  tab.click("Copies (4)")
  for _ in 0..2 { tab.click("Add a print copy") }
  expect row_height(tab) == at_first
  expect waits(tab) == ["in 44 days", "in 52 days", "in 60 days"]
  tab.click("Loans")
  type_and_leave(tab, "Loan length", "14")
  expect waits(tab) == ["in 31 days", "in 39 days", "in 47 days"]
}

test "the queue can be opened from a list of 26 copies, on a large screen or a phone" {
  set_time_limit(120s)
  (width, height) = each((1920, 1080), (390, 800))
  tab = open_in_window(width, height)
  at_first = row_height(tab)
  tab.click("Copies (4)")
  for _ in 0..22 { tab.click("Add a print copy") }
  expect row_height(tab) == at_first
  tab.click("Queue (14)")
  type_and_leave(tab, "Readers waiting", "300")
  expect waits(tab) == ["in 243 days", "in 291 days", "in 339 days"]
}
