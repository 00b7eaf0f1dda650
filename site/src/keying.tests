// A browser reports each date that the keys pass through, and each step of a number, as a change.
// The list should only ever get the entry that the person ends on. These run in Chromium.
import random
import test_tabs { css, open_tab, wait }
import ./steps { bars, notices, open_copies, press_each, states }

with test_tabs

const keys: List<Text> = ["0", "1", "3", "9", "up", "down", "right", "backspace"]

test "a date is saved once, on Enter or on leaving it, whatever keys led to it" {
  set_time_limit(120s)
  (field, seed) = (each("Print 1: due back", "License 1: due back", "Target date"), each(0..3))
  tab = open_copies()

  // A new kind of date field has to be listed above.
  expect tab.count(css("input[type=date]")) == 5

  var rng = random.new(seed)
  before = tab.value(field)
  for round in 0..4 {
    tab.focus(field)
    for _ in 0..4 {
      tab.press(keys[rng.below(keys.size)])
      expect tab.is_disabled("Undo")
    }

    // The browser turns a lone 0 into 01 on moving past it. An entry that's still incomplete, or
    // impossible, reads as blank.
    tab.press("right")
    entry = tab.value(field)
    if round % 2 == 0 { tab.press("enter") }
    tab.click("Book")
    if entry >= "1000" and entry != before {
      expect tab.value(field) == entry
      tab.click("Undo")
    }

    expect tab.value(field) == before and tab.is_disabled("Undo")
  }
}

test "a year that isn't in full brings one notice, and so does a day that doesn't exist" {
  tab = open_tab("/")
  tab.focus("Target date")
  press_each(tab, "0 4 0 1 0 0 2 7 enter")
  expect notices(tab).size == 1 and notices(tab)[0].contains("Target date: Enter the year in full.")
  expect tab.value("Target in days") == "42"
  tab.click("Copies (4)")
  tab.focus("Print 1: due back")
  press_each(tab, "0 4 3 1 2 0 2 7")
  tab.click("Book")
  expect notices(tab).count(text => text.starts_with("Print 1: due back: ")) == 1
  expect tab.value("Print 1: due back") == "2027-03-03"
}

// These are the keys for each part of a date, which keep it, change it, spoil it or leave it blank.
const month_keys: List<Text> = ["right", "0 4", "backspace right"]
const day_keys: List<Text> = ["right", "1 5", "3 1"]
const year_keys: List<Text> = ["right", "2 0 2 8", "2 7"]

test "a keyed date brings one notice if it's refused, and none if it's taken, in any field" {
  set_time_limit(120s)
  field = each("Print 1: due back", "License 1: due back", "Target date")
  (month, ending) = (month_keys[each(0..3)], each("enter", "leave"))
  tab = open_tab("/")
  for day in day_keys {
    for year in year_keys {
      tab.store(:local, "waitlist", none)
      tab.reload()
      tab.click("Copies (4)")
      tab.focus(field)
      press_each(tab, "{month} {day} {year}")

      // An entry that's incomplete, or impossible, reads as blank.
      expected = if tab.value(field) >= "1000" { 0 } else { 1 }
      if ending == "enter" {
        tab.press("enter")
        expect notices(tab).size == expected
      }

      tab.click("Book")
      expect notices(tab).size == expected
      expect expected == 0 or (notices(tab)[0].starts_with(field) and tab.is_disabled("Undo"))
    }
  }
}

test "a day that's picked from the calendar counts at once" {
  tab = open_copies()
  box = tab.bounding_box("Print 1: due back")
  tab.point_at("Print 1: due back", box.width - 20.0, box.height / 2.0)
  tab.pointer_down()
  tab.pointer_up()
  wait(1s)
  press_each(tab, "right enter")
  expect states(tab)[0] == "due in 3 days"
}

test "the queue keeps everyone up to the count that the arrow keys end on" {
  set_time_limit(120s)
  tab = open_tab("/")
  everyone = bars(tab)
  var rng = random.new(each(0..4)), count = 14
  tab.focus("Readers waiting")
  for _ in 0..10 {
    is_up = rng.below(2) == 0
    tab.press(if is_up { "up" } else { "down" })
    count += if is_up { 1 } else { -1 }
  }

  tab.press("enter")
  kept = min(count, 14)
  expect tab.count(css(".bar")) == count and bars(tab)[..kept] == everyone[..kept]
}
