// Erasing a date is typing, so it counts only on Enter or on leaving the field. These run in
// Chromium.
import random
import test_tabs { BrowserTab }
import time { Date }
import ./steps {
  date_fields, erasure, notices, open_copies_for_amara, press_each, saved_date, saved_text, states,
  waits,
}

with test_tabs

fn finish(tab: BrowserTab, ending: Str) {
  if ending == "enter" { tab.press("enter") } else { tab.click("Book") }
}

test "a due date that's erased and then mistyped stays as it was" {
  set_time_limit(120s)
  (name, row, state, due) = each(
    ("Print 1", 0, "due in 2 days", "2027-03-03"),
    ("License 1", 3, "due in 7 days", "2027-03-08"),
  )
  (keys, ending) = (each("0 2 1 5 2 7", "0 4 3 1 2 0 2 7", "0 2 1 5"), each("enter", "leave"))
  tab = open_copies_for_amara()
  tab.focus("{name}: due back")
  press_each(tab, erasure)
  expect states(tab)[row] == state
  press_each(tab, keys)
  finish(tab, ending)
  expect notices(tab).size == 1 and waits(tab) == ["tomorrow", "in 5 days", "in 7 days"]
  expect tab.is_disabled("Undo") and tab.is_disabled("Lend {name}")
  expect saved_date(tab, "{name}: due back") == due
}

test "erasing and retyping is one step for Undo, and a blank that's entered shelves the copy" {
  tab = open_copies_for_amara()
  tab.focus("Print 1: due back")
  press_each(tab, "{erasure} 0 3 1 5 2 0 2 7 enter")
  expect states(tab)[0] == "due in 14 days"
  expect waits(tab) == ["in 6 days", "in 7 days", "in 7 days"]
  tab.click("Undo")
  expect tab.value("Print 1: due back") == "2027-03-03" and tab.is_disabled("Undo")
  tab.focus("Print 1: due back")
  press_each(tab, "{erasure} enter")
  expect states(tab)[0] == "on the shelf" and notices(tab).is_empty()
  expect waits(tab) == ["today", "today", "today"]
}

// These go from the month to a blank field: at once, or by way of a date that's good or refused.
const detours: List<Text> = [
  erasure,
  "up {erasure}",
  "0 4 3 1 left left {erasure}",
  "{erasure} 0 5 0 5 2 0 2 9 left left {erasure}",
]

// Each pairs a part's keys with its number, which is 0 if it's left blank.
const months: List<(Text, Int)> = [("right", 0), ("0 4", 4)]
const days: List<(Text, Int)> = [("right", 0), ("1 5", 15), ("3 1", 31)]
const years: List<(Text, Int)> = [("right", 0), ("2 7", 27), ("2 0 2 8", 2028)]

test "only what a date field ends on can be saved, whatever it was on the way" {
  set_time_limit(120s)
  (field, before) = date_fields[each(0..date_fields.size)]
  (month_keys, month) = months[each(0..2)]
  tab = open_copies_for_amara()
  var rng = random.new(field.size + month)
  for (day_keys, day) in days {
    for (year_keys, year) in years {
      tab.store(:local, "waitlist", none)
      expect saved_date(tab, field) == before
      tab.focus(field)
      press_each(tab, "{detours[rng.below(detours.size)]} {month_keys} {day_keys} {year_keys}")
      expect saved_text(tab) is none
      finish(tab, if rng.below(2) == 0 { "enter" } else { "leave" })

      // A blank puts a copy on the shelf, but there's always a target.
      is_blank = month + day + year == 0
      after = if year >= 1000 and Date.of(year, month, day) is some(date) {
        "{date}"
      } else if is_blank and field != "Target date" {
        ""
      } else {
        before
      }

      expect notices(tab).size == if after == before and not is_blank { 1 } else { 0 }
      expect tab.value(field) == after
      if after == before {
        expect saved_text(tab) is none and tab.is_disabled("Undo")
      } else {
        tab.click("Undo")
        expect tab.value(field) == before and tab.is_disabled("Undo")
        tab.click("Redo")
        expect saved_date(tab, field) == after
      }
    }
  }
}

test "Escape brings back a date that has just been erased, and leaves nothing to enter" {
  tab = open_copies_for_amara()
  tab.focus("Print 1: due back")
  press_each(tab, "{erasure} escape")
  expect tab.value("Print 1: due back") == "2027-03-03"
  tab.press("enter")
  tab.click("Book")
  expect states(tab)[0] == "due in 2 days"
  expect notices(tab).is_empty() and tab.is_disabled("Undo")
}

test "a month alone in a blank due date brings one notice, and the copy stays on the shelf" {
  tab = open_copies_for_amara()
  tab.click("Returned Print 1")
  tab.focus("Print 1: due back")
  press_each(tab, "0 4 enter")
  tab.click("Book")
  expect notices(tab).size == 1 and tab.value("Print 1: due back") == ""
  expect states(tab)[0] == "on the shelf"
}
