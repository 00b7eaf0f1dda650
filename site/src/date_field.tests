// Typing a date, erasing it, and picking it from the calendar. These run in Chromium.
import random
import test_tabs { BrowserTab, css, open_tab, wait }
import ./steps {
  is_stored, notices, open_copies, open_copies_for_amara, press_each, saved_text, states, waits,
}

with test_tabs

// A date field of each kind on the example, with its date.
const date_fields: List<(Text, Text)> = [
  ("Print 1: due back", "2027-03-03"),
  ("License 1: due back", "2027-03-08"),
  ("Target date", "2027-04-12"),
]

// These keys erase a date's month, its day and its year, and go back to the month.
const erasure = "backspace right backspace right backspace left left"

// After a reload, a date field can only show what was saved.
fn saved_date(tab: BrowserTab, field: Str) -> Text {
  tab.reload()
  tab.click("Copies (4)")
  tab.value(field)
}

fn end_entry(tab: BrowserTab, ending: Str) {
  if ending == "enter" { tab.press("enter") } else { tab.click("Book") }
}

// Typing. The list should only get the date that the person ends on.

// Print 3 is due on March 18, and the keys go to the month, the day and the year in turn.
test "a date that doesn't exist is refused, and leaves the due date as it was" {
  tab = open_copies()
  tab.focus("Print 3: due back")
  press_each(tab, "4 3 1")
  tab.click("Book")
  expect tab.is_visible("Print 3: due back: Enter a real date, with its year in full.")
  expect states(tab)[2] == "due in 17 days"
  expect tab.value("Print 3: due back") == "2027-03-18" and tab.is_disabled("Undo")
}

test "one Undo takes back a date that was typed" {
  tab = open_copies()
  tab.focus("Print 3: due back")
  press_each(tab, "4 2 5 enter")
  expect states(tab)[2] == "due in 55 days"
  tab.click("Undo")
  expect tab.value("Print 3: due back") == "2027-03-18"
}

const any_keys: List<Text> = ["0", "1", "3", "9", "up", "down", "right", "backspace"]

test "a date is saved once, on Enter or on leaving it, whatever keys led to it" {
  set_time_limit(120s)
  (field, seed) = (date_fields[each(0..date_fields.size)].0, each(0..3))
  tab = open_copies()

  // A new kind of date field has to be listed in `date_fields`.
  expect tab.count(css("input[type=date]")) == 5

  var rng = random.new(seed)
  before = tab.value(field)
  for round in 0..4 {
    tab.focus(field)
    for _ in 0..4 {
      tab.press(any_keys[rng.below(any_keys.size)])
      expect tab.is_disabled("Undo")
    }

    // The browser turns a lone 0 into 01 on moving past it. An entry that's still incomplete, or
    // impossible, reads as blank.
    tab.press("right")
    entry = tab.value(field)
    if round % 2 == 0 { tab.press("enter") }
    tab.click("Book")
    if entry >= "1000" and entry != before {
      expect tab.value(field) == entry
      tab.click("Undo")
    }

    expect tab.value(field) == before and tab.is_disabled("Undo")
  }
}

test "a year that isn't in full brings one notice, and so does a day that doesn't exist" {
  tab = open_tab("/")
  tab.focus("Target date")
  press_each(tab, "0 4 0 1 0 0 2 7 enter")
  expect notices(tab).size == 1 and notices(tab)[0].contains("Target date: Enter the year in full.")
  expect tab.value("Target in days") == "42"
  tab.click("Copies (4)")
  tab.focus("Print 1: due back")
  press_each(tab, "0 4 3 1 2 0 2 7")
  tab.click("Book")
  expect notices(tab).count(text => text.starts_with("Print 1: due back: ")) == 1
  expect tab.value("Print 1: due back") == "2027-03-03"
}

// These are the keys for each part of a date, which keep it, change it, spoil it or leave it blank.
const month_edits: List<Text> = ["right", "0 4", "backspace right"]
const day_edits: List<Text> = ["right", "1 5", "3 1"]
const year_edits: List<Text> = ["right", "2 0 2 8", "2 7"]

test "a keyed date brings one notice if it's refused, and none if it's taken, in any field" {
  set_time_limit(120s)
  (field, _) = date_fields[each(0..date_fields.size)]
  (month, ending) = (month_edits[each(0..3)], each("enter", "leave"))
  tab = open_tab("/")
  for day in day_edits {
    for year in year_edits {
      tab.store(:local, "waitlist", none)
      tab.reload()
      tab.click("Copies (4)")
      tab.focus(field)
      press_each(tab, "{month} {day} {year}")

      // An entry that's incomplete, or impossible, reads as blank.
      expected = if tab.value(field) >= "1000" { 0 } else { 1 }
      if ending == "enter" {
        tab.press("enter")
        expect notices(tab).size == expected
      }

      tab.click("Book")
      expect notices(tab).size == expected
      expect expected == 0 or (notices(tab)[0].starts_with(field) and tab.is_disabled("Undo"))
    }
  }
}

// Erasing. That's typing too, so it counts only on Enter or on leaving the field.

test "a due date that's erased and then mistyped stays as it was" {
  set_time_limit(120s)
  (name, row, state, due) = each(
    ("Print 1", 0, "due in 2 days", "2027-03-03"),
    ("License 1", 3, "due in 7 days", "2027-03-08"),
  )
  (keys, ending) = (each("0 2 1 5 2 7", "0 4 3 1 2 0 2 7", "0 2 1 5"), each("enter", "leave"))
  tab = open_copies_for_amara()
  tab.focus("{name}: due back")
  press_each(tab, erasure)
  expect states(tab)[row] == state
  press_each(tab, keys)
  end_entry(tab, ending)
  expect notices(tab).size == 1 and waits(tab) == ["tomorrow", "in 5 days", "in 7 days"]
  expect tab.is_disabled("Undo") and tab.is_disabled("Lend {name}")
  expect saved_date(tab, "{name}: due back") == due
}

test "erasing and retyping is one step for Undo, and a blank that's entered shelves the copy" {
  tab = open_copies_for_amara()
  tab.focus("Print 1: due back")
  press_each(tab, "{erasure} 0 3 1 5 2 0 2 7 enter")
  expect states(tab)[0] == "due in 14 days"
  expect waits(tab) == ["in 6 days", "in 7 days", "in 7 days"]
  tab.click("Undo")
  expect tab.value("Print 1: due back") == "2027-03-03" and tab.is_disabled("Undo")
  tab.focus("Print 1: due back")
  press_each(tab, "{erasure} enter")
  expect states(tab)[0] == "on the shelf" and notices(tab).is_empty()
  expect waits(tab) == ["today", "today", "today"]
}

// These go from the month to a blank field: at once, or by way of a date that's good or refused.
const detours: List<Text> = [
  erasure,
  "up {erasure}",
  "0 4 3 1 left left {erasure}",
  "{erasure} 0 5 0 5 2 0 2 9 left left {erasure}",
]

// Each pairs a part's keys with its number, which is 0 if it's left blank.
const months: List<(Text, Int)> = [("right", 0), ("0 4", 4)]
const days: List<(Text, Int)> = [("right", 0), ("1 5", 15), ("3 1", 31)]
const years: List<(Text, Int)> = [("right", 0), ("2 7", 27), ("2 0 2 8", 2028)]

test "only what a date field ends on can be saved, whatever it was on the way" {
  set_time_limit(120s)
  (field, before) = date_fields[each(0..date_fields.size)]
  (month_keys, month) = months[each(0..2)]
  tab = open_copies_for_amara()
  var rng = random.new(field.size + month)
  for (day_keys, day) in days {
    for (year_keys, year) in years {
      tab.store(:local, "waitlist", none)
      expect saved_date(tab, field) == before
      tab.focus(field)
      press_each(tab, "{detours[rng.below(detours.size)]} {month_keys} {day_keys} {year_keys}")
      expect saved_text(tab) is none
      end_entry(tab, if rng.below(2) == 0 { "enter" } else { "leave" })

      // A blank puts a copy on the shelf, but there's always a target.
      is_blank = month + day + year == 0
      after = if year >= 1000 and Date.of(year, month, day) is some(date) {
        "{date}"
      } else if is_blank and field != "Target date" {
        ""
      } else {
        before
      }

      expect notices(tab).size == if after == before and not is_blank { 1 } else { 0 }
      expect tab.value(field) == after
      if after == before {
        expect saved_text(tab) is none and tab.is_disabled("Undo")
      } else {
        tab.click("Undo")
        expect tab.value(field) == before and tab.is_disabled("Undo")
        tab.click("Redo")
        expect saved_date(tab, field) == after
      }
    }
  }
}

test "Escape brings back a date that has just been erased, and leaves nothing to enter" {
  tab = open_copies_for_amara()
  tab.focus("Print 1: due back")
  press_each(tab, "{erasure} escape")
  expect tab.value("Print 1: due back") == "2027-03-03"
  tab.press("enter")
  tab.click("Book")
  expect states(tab)[0] == "due in 2 days"
  expect notices(tab).is_empty() and tab.is_disabled("Undo")
}

test "a month alone in a blank due date brings one notice, and the copy stays on the shelf" {
  tab = open_copies_for_amara()
  tab.click("Returned Print 1")
  tab.focus("Print 1: due back")
  press_each(tab, "0 4 enter")
  tab.click("Book")
  expect notices(tab).size == 1 and tab.value("Print 1: due back") == ""
  expect states(tab)[0] == "on the shelf"
}

// The calendar. A day from it counts at once, however it was opened.

// A date field's calendar button comes after its month, its day and its year.
const to_the_button = "tab tab tab"

// The calendar takes a moment to open, and to close.
fn press_and_wait(tab: BrowserTab, keys: Str) {
  press_each(tab, keys)
  wait(1s)
}

// The calendar reports a day just after it has closed. A person's Enter is still down by then, so
// these tests hold it. `becomes_true` skips ahead on the page's clock, which the calendar doesn't
// go by, so this asks again and again.
fn soon(condition: fn() -> Bool) -> Bool {
  for _ in 0..200 {
    if condition() { return true }
    wait(20ms)
  }

  false
}

fn comes_to_say(tab: BrowserTab, state: Str) -> Bool { soon(() => states(tab)[0] == state) }

test "a day that's picked from the calendar counts at once" {
  tab = open_copies()
  box = tab.bounding_box("Print 1: due back")
  tab.point_at("Print 1: due back", box.width - 20.0, box.height / 2.0)
  tab.pointer_down()
  tab.pointer_up()
  wait(1s)
  press_each(tab, "right enter")
  expect states(tab)[0] == "due in 3 days"
}

test "a day from a calendar that the keyboard opened counts with no further key" {
  tab = open_copies_for_amara()
  tab.focus("Print 1: due back")
  press_and_wait(tab, "{to_the_button} {each("enter", "space")}")
  tab.press("down")
  tab.key_down("enter")
  expect comes_to_say(tab, "due in 9 days")
  expect waits(tab) == ["in 6 days", "in 7 days", "in 7 days"]
  tab.key_up("enter")
  expect saved_date(tab, "Print 1: due back") == "2027-03-10"
}

test "the target's date takes such a day too" {
  tab = open_copies_for_amara()
  tab.focus("Target date")
  press_and_wait(tab, "{to_the_button} enter")
  tab.press("down")
  tab.key_down("enter")
  expect soon(() => tab.value("Target in days") == "49")
  expect tab.value("Target date") == "2027-04-19"
}

test "Escape in the calendar leaves the date as it was" {
  tab = open_copies_for_amara()
  tab.focus("Print 1: due back")
  press_and_wait(tab, "{to_the_button} enter")
  press_and_wait(tab, "down escape")
  expect tab.value("Print 1: due back") == "2027-03-03"
  expect saved_date(tab, "Print 1: due back") == "2027-03-03" and tab.is_visible("Example list")
}

type Opener = mouse | enter_on_button | space_on_button | space_on_month

// What has been typed when the calendar opens: nothing, a new date, half a date or a blank.
const leads: List<Text> = ["left", "up", "backspace", erasure]

fn open_calendar(tab: BrowserTab, field: Str, lead: Str, opener: Opener) {
  tab.store(:local, "waitlist", none)
  _ = saved_date(tab, field)
  tab.focus(field)
  press_each(tab, lead)
  match opener {
    :mouse => {
      box = tab.bounding_box(field)
      tab.point_at(field, box.width - 20.0, box.height / 2.0)
      tab.pointer_down()
      tab.pointer_up()
      wait(1s)
    }
    :enter_on_button => press_and_wait(tab, "{to_the_button} enter")
    :space_on_button => press_and_wait(tab, "{to_the_button} space")
    :space_on_month => press_and_wait(tab, "space")
  }

  expect soon(() => tab.count(css("input:open")) == 1) and saved_text(tab) is none
}

test "a picked day is saved at once, as one step, whatever was typed and however it was opened" {
  set_time_limit(120s)
  at = each(0..Opener.all.size)
  tab = open_copies_for_amara()
  var rng = random.new(at)
  for round, lead in leads {
    (field, before) = date_fields[(at + round) % date_fields.size]
    open_calendar(tab, field, lead, Opener.all[at])

    // With no date to go by, the calendar opens on the machine's own day.
    tab.press("down")
    if tab.value(field) == before { tab.press("down") }
    picked = tab.value(field)
    is_held = round == 0 or rng.below(2) == 0
    if is_held { tab.key_down("enter") } else { tab.press("enter") }
    expect soon(() => is_stored(tab, picked))
    expect tab.value(field) == picked and notices(tab).is_empty()
    if is_held { tab.key_up("enter") }
    tab.click("Undo")
    expect tab.value(field) == before and tab.is_disabled("Undo")
  }
}

test "Escape saves nothing, whatever was typed and however the calendar was opened" {
  set_time_limit(120s)
  at = each(0..Opener.all.size)
  tab = open_copies_for_amara()
  for round, lead in leads {
    (field, before) = date_fields[(at + round) % date_fields.size]
    open_calendar(tab, field, lead, Opener.all[at])

    // The first Escape only takes back the arrow's step.
    press_and_wait(tab, "down escape escape")
    expect soon(() => tab.count(css("input:open")) == 0) and saved_text(tab) is none

    // A date that was typed is still there to be entered.
    typed = tab.value(field)
    tab.click("Book")
    expect (typed == before) == (lead != "up") and saved_date(tab, field) == typed
  }
}

test "a typed day counts once it's picked, and the calendar's Clear counts at once" {
  tab = open_copies_for_amara()
  open_calendar(tab, "Print 1: due back", "up", :space_on_month)
  press_and_wait(tab, "enter")
  expect comes_to_say(tab, "due in 33 days")
  press_and_wait(tab, "space")
  tab.press("tab")
  tab.key_down("enter")
  expect comes_to_say(tab, "on the shelf")
}
