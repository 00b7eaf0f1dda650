// Erasing a date is typing, so it counts only on Enter or on leaving the field. These run in
// Chromium.
import test_tabs { BrowserTab, css }
import ./steps { notices, open_copies, press_each, waits }

with test_tabs

// These erase the month, the day and the year, and go back to the month.
const erasure = "backspace right backspace right backspace left left"

fn finish(tab: BrowserTab, ending: Str) {
  if ending == "enter" { tab.press("enter") } else { tab.click("Book") }
}

test "a due date that's erased and then mistyped stays as it was" {
  set_time_limit(120s)
  (name, row, state, due) = each(
    ("Print 1", 0, "due in 2 days", "2027-03-03"),
    ("License 1", 3, "due in 7 days", "2027-03-08"),
  )
  (keys, ending) = (each("0 2 1 5 2 7", "0 4 3 1 2 0 2 7", "0 2 1 5"), each("enter", "leave"))
  tab = open_copies()
  tab.focus("{name}: due back")
  press_each(tab, erasure)
  expect tab.texts(css(".state"))[row] == state
  press_each(tab, keys)
  finish(tab, ending)
  expect notices(tab).size == 1 and waits(tab) == ["tomorrow", "in 5 days", "in 7 days"]
  expect tab.is_disabled("Undo") and tab.is_disabled("Lend {name}")
  tab.reload()
  tab.click("Copies (4)")
  expect tab.value("{name}: due back") == due
}

test "erasing and retyping is one step for Undo, and a blank that's entered shelves the copy" {
  tab = open_copies()
  tab.focus("Print 1: due back")
  press_each(tab, "{erasure} 0 3 1 5 2 0 2 7 enter")
  expect tab.texts(css(".state"))[0] == "due in 14 days"
  expect waits(tab) == ["in 6 days", "in 7 days", "in 7 days"]
  tab.click("Undo")
  expect tab.value("Print 1: due back") == "2027-03-03" and tab.is_disabled("Undo")
  tab.focus("Print 1: due back")
  press_each(tab, "{erasure} enter")
  expect tab.texts(css(".state"))[0] == "on the shelf" and notices(tab).is_empty()
  expect waits(tab) == ["today", "today", "today"]
}
