// A day from the calendar counts at once, however that was opened. These run in Chromium.
import test_tabs { BrowserTab, css, wait }
import ./steps { open_copies, press_each, waits }

with test_tabs

// A date field's calendar button comes after its month, its day and its year.
const to_the_button = "tab tab tab"

// The calendar takes a moment to open, and to close.
fn press_and_wait(tab: BrowserTab, keys: Str) {
  press_each(tab, keys)
  wait(1s)
}

// A person's Enter is still down when the day is reported, where a test's `press` is over by then.
fn hold_enter(tab: BrowserTab) {
  tab.key_down("enter")
  wait(1s)
}

test "a day from a calendar that the keyboard opened counts with no further key" {
  tab = open_copies()
  tab.focus("Print 1: due back")
  press_and_wait(tab, "{to_the_button} {each("enter", "space")}")
  tab.press("down")
  hold_enter(tab)
  expect tab.texts(css(".state"))[0] == "due in 9 days"
  expect waits(tab) == ["in 6 days", "in 7 days", "in 7 days"]
  tab.key_up("enter")
  tab.reload()
  tab.click("Copies (4)")
  expect tab.value("Print 1: due back") == "2027-03-10"
}

test "the target's date takes such a day too" {
  tab = open_copies()
  tab.focus("Target date")
  press_and_wait(tab, "{to_the_button} enter")
  tab.press("down")
  hold_enter(tab)
  expect tab.value("Target date") == "2027-04-19" and tab.value("Target in days") == "49"
}

test "Escape in the calendar leaves the date as it was" {
  tab = open_copies()
  tab.focus("Print 1: due back")
  press_and_wait(tab, "{to_the_button} enter")
  press_and_wait(tab, "down escape")
  expect tab.value("Print 1: due back") == "2027-03-03"
  tab.reload()
  tab.click("Copies (4)")
  expect tab.value("Print 1: due back") == "2027-03-03" and tab.is_visible("Example list")
}
