// Returns and loans. The top of app.tests says when the example's copies come free.
import test_tabs { BrowserTab, css, open_tab }

with test_tabs

fn open_copies() -> BrowserTab {
  tab = open_tab("/")
  tab.click("Copies (4)")
  tab
}

fn states(tab: BrowserTab) -> List<Text> { tab.texts(css(".state")) }

fn waits_at(tab: BrowserTab, place: Size) -> List<Text> {
  tab.type("Place in line", "{place}")
  tab.texts(css(".stamp .wait"))
}

// The rows are counted from 1.
fn has_focus(tab: BrowserTab, row: Int) -> Bool {
  tab.is_focused(css(".copies li:nth-child({row}) .circulation"))
}

test "a returned print copy is on the shelf, and ready for the first in line" {
  tab = open_copies()
  tab.click("Returned Print 1")
  expect states(tab) == ["on the shelf", "due in 9 days", "due in 17 days", "due in 7 days"]
  expect tab.value("Print 1: due back") == "" and tab.is_disabled("Returned Print 1")
  expect tab.is_visible("Queue (14)") and waits_at(tab, 0) == ["today", "today", "today"]
}

test "a returned license keeps its loans, and the return is saved and is one step" {
  tab = open_copies()
  tab.press_in("Returned License 1", each("enter", "space"))
  expect has_focus(tab, 4)
  expect states(tab)[3] == "available" and tab.value("License 1: loans left") == "2"
  expect states(open_copies())[3] == "available"
  tab.click("Undo")
  expect tab.value("License 1: due back") == "2027-03-08" and tab.is_disabled("Undo")
}
