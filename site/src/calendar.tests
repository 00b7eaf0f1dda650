// A day from the calendar counts at once, however that was opened. These run in Chromium.
import random
import test_tabs { BrowserTab, css, wait }
import ./steps {
  date_fields, erasure, is_stored, notices, open_copies_for_amara, press_each, saved_date,
  saved_text, states, waits,
}

with test_tabs

// A date field's calendar button comes after its month, its day and its year.
const to_the_button = "tab tab tab"

// The calendar takes a moment to open, and to close.
fn press_and_wait(tab: BrowserTab, keys: Str) {
  press_each(tab, keys)
  wait(1s)
}

// The calendar reports a day just after it has closed. A person's Enter is still down by then, so
// these tests hold it. `becomes_true` skips ahead on the page's clock, which the calendar doesn't
// go by, so this asks again and again.
fn soon(condition: fn() -> Bool) -> Bool {
  for _ in 0..200 {
    if condition() { return true }
    wait(20ms)
  }

  false
}

fn comes_to_say(tab: BrowserTab, state: Str) -> Bool { soon(() => states(tab)[0] == state) }

test "a day from a calendar that the keyboard opened counts with no further key" {
  tab = open_copies_for_amara()
  tab.focus("Print 1: due back")
  press_and_wait(tab, "{to_the_button} {each("enter", "space")}")
  tab.press("down")
  tab.key_down("enter")
  expect comes_to_say(tab, "due in 9 days")
  expect waits(tab) == ["in 6 days", "in 7 days", "in 7 days"]
  tab.key_up("enter")
  expect saved_date(tab, "Print 1: due back") == "2027-03-10"
}

test "the target's date takes such a day too" {
  tab = open_copies_for_amara()
  tab.focus("Target date")
  press_and_wait(tab, "{to_the_button} enter")
  tab.press("down")
  tab.key_down("enter")
  expect soon(() => tab.value("Target in days") == "49")
  expect tab.value("Target date") == "2027-04-19"
}

test "Escape in the calendar leaves the date as it was" {
  tab = open_copies_for_amara()
  tab.focus("Print 1: due back")
  press_and_wait(tab, "{to_the_button} enter")
  press_and_wait(tab, "down escape")
  expect tab.value("Print 1: due back") == "2027-03-03"
  expect saved_date(tab, "Print 1: due back") == "2027-03-03" and tab.is_visible("Example list")
}

type Opener = mouse | enter_on_button | space_on_button | space_on_month

// What has been typed when the calendar opens: nothing, a new date, half a date or a blank.
const leads: List<Text> = ["left", "up", "backspace", erasure]

fn open_calendar(tab: BrowserTab, field: Str, lead: Str, opener: Opener) {
  tab.store(:local, "waitlist", none)
  _ = saved_date(tab, field)
  tab.focus(field)
  press_each(tab, lead)
  match opener {
    :mouse => {
      box = tab.bounding_box(field)
      tab.point_at(field, box.width - 20.0, box.height / 2.0)
      tab.pointer_down()
      tab.pointer_up()
      wait(1s)
    }
    :enter_on_button => press_and_wait(tab, "{to_the_button} enter")
    :space_on_button => press_and_wait(tab, "{to_the_button} space")
    :space_on_month => press_and_wait(tab, "space")
  }

  expect soon(() => tab.count(css("input:open")) == 1) and saved_text(tab) is none
}

test "a picked day is saved at once, as one step, whatever was typed and however it was opened" {
  set_time_limit(120s)
  at = each(0..Opener.all.size)
  tab = open_copies_for_amara()
  var rng = random.new(at)
  for round, lead in leads {
    (field, before) = date_fields[(at + round) % date_fields.size]
    open_calendar(tab, field, lead, Opener.all[at])

    // With no date to go by, the calendar opens on the machine's own day.
    tab.press("down")
    if tab.value(field) == before { tab.press("down") }
    picked = tab.value(field)
    is_held = round == 0 or rng.below(2) == 0
    if is_held { tab.key_down("enter") } else { tab.press("enter") }
    expect soon(() => is_stored(tab, picked))
    expect tab.value(field) == picked and notices(tab).is_empty()
    if is_held { tab.key_up("enter") }
    tab.click("Undo")
    expect tab.value(field) == before and tab.is_disabled("Undo")
  }
}

test "Escape saves nothing, whatever was typed and however the calendar was opened" {
  set_time_limit(120s)
  at = each(0..Opener.all.size)
  tab = open_copies_for_amara()
  for round, lead in leads {
    (field, before) = date_fields[(at + round) % date_fields.size]
    open_calendar(tab, field, lead, Opener.all[at])

    // The first Escape only takes back the arrow's step.
    press_and_wait(tab, "down escape escape")
    expect soon(() => tab.count(css("input:open")) == 0) and saved_text(tab) is none

    // A date that was typed is still there to be entered.
    typed = tab.value(field)
    tab.click("Book")
    expect (typed == before) == (lead != "up") and saved_date(tab, field) == typed
  }
}

test "a typed day counts once it's picked, and the calendar's Clear counts at once" {
  tab = open_copies_for_amara()
  open_calendar(tab, "Print 1: due back", "up", :space_on_month)
  press_and_wait(tab, "enter")
  expect comes_to_say(tab, "due in 33 days")
  press_and_wait(tab, "space")
  tab.press("tab")
  tab.key_down("enter")
  expect comes_to_say(tab, "on the shelf")
}
