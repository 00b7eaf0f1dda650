// A number's field leaves out a key that it doesn't know, so its text can read as a number that
// nobody typed. Such an entry is refused. These run in Chromium.
import random
import test_tabs { BrowserTab, css, open_tab }
import ./steps { bars, notices, number_fields, press_each, saved_text, waits }

with test_tabs

fn retype(tab: BrowserTab, field: Str, keys: Str) {
  tab.focus(field)
  press_each(tab, "ctrl+a {keys}")
}

test "a count that's refused drops nobody, and adds nobody" {
  set_time_limit(120s)
  tab = open_tab("/")
  everyone = bars(tab)
  for (keys, typed) in [("1 space 2", "1 2"), ("1 , 0", "1,0"), ("2 , 5", "2,5")] {
    for ending in ["enter", "tab"] {
      retype(tab, "Readers waiting", "{keys} {ending}")
      expect notices(tab).size == 1 and notices(tab)[0].contains("You typed {typed},")
      expect bars(tab) == everyone and tab.is_disabled("Undo")
      expect waits(tab) == ["in 82 days", "in 98 days", "in 114 days"]
    }
  }

  retype(tab, "Readers waiting", "1 2 enter")
  expect bars(tab) == everyone[..12]
  tab.click("Undo")
  expect bars(tab) == everyone and tab.is_disabled("Undo")
}

test "a refused count can be put right without leaving the field" {
  tab = open_tab("/")
  retype(tab, "Readers waiting", "1 space 2 enter")
  expect bars(tab).size == 14
  retype(tab, "Readers waiting", "1 2 {each("enter", "tab")}")
  expect bars(tab).size == 12 and notices(tab).is_empty()
}

// What may come before an entry: no edit, a step by an arrow, or an entry that's refused.
const leads: List<Text> = ["end", "down", "up", "ctrl+a 1 , 9 enter"]
const strays: List<Text> = ["space", ",", "x"]

// The page opens on the queue, whose label has the count in it.
fn reopen(tab: BrowserTab, section: Str) {
  tab.reload()
  if not section.starts_with("Queue") { tab.click(section) }
}

// Enters 12, with a stray key in the middle or without.
fn try_twelve(tab: BrowserTab, section: Str, field: Str, lead: Str, stray: Str?, ending: Str) {
  tab.store(:local, "waitlist", none)
  reopen(tab, section)
  tab.focus(field)
  press_each(tab, lead)
  before = saved_text(tab)
  press_each(tab, if stray is some(key) { "ctrl+a 1 {key} 2" } else { "ctrl+a 1 2" })
  expect saved_text(tab) == before
  tab.press(ending)
  expect notices(tab).size == if stray is none { 0 } else { 1 }
  expect (saved_text(tab) == before) == (stray is not none)

  // Once it's left, the field shows what's saved.
  tab.click("Book")
  shown = tab.value(field).to_float()
  expect (shown == 12.0) == (stray is none)
  reopen(tab, section)
  expect tab.value(field).to_float() == shown
}

test "a count is saved if it's accepted and only then, whatever keys led to it" {
  set_time_limit(120s)
  (lead, ending) = (leads[each(0..leads.size)], each("enter", "tab"))
  tab = open_tab("/")
  try_twelve(tab, "Queue (14)", "Readers waiting", lead, none, ending)
  for stray in strays {
    try_twelve(tab, "Queue (14)", "Readers waiting", lead, stray, ending)
  }
}

test "a number in any other field is saved if it's accepted and only then" {
  set_time_limit(120s)
  (section, _, fields) = number_fields[each(1..number_fields.size)]
  tab = open_tab("/")
  var rng = random.new(fields.size)
  for field in fields {
    (lead, ending) = (leads[rng.below(leads.size)], if rng.below(2) == 0 { "enter" } else { "tab" })
    try_twelve(tab, section, field, lead, none, ending)
    try_twelve(tab, section, field, lead, strays[rng.below(strays.size)], ending)
  }
}

test "an arrow counts at once, unless it would drop a named reader" {
  tab = open_tab("/")
  tab.focus("Readers waiting")
  press_each(tab, "down down")
  expect tab.value("Readers waiting") == "12" and bars(tab).size == 14 and tab.is_disabled("Undo")
  tab.press("tab")
  expect bars(tab).size == 12 and bars(tab).last() == "12 Lena"
  expect waits(tab) == ["in 67 days", "in 83 days", "in 99 days"]
  tab.click("Undo")
  expect bars(tab).size == 14 and tab.is_disabled("Undo")
  tab.focus("Readers waiting")
  press_each(tab, "up up")
  expect bars(tab).size == 16 and waits(tab) == ["in 96 days", "in 116 days", "in 136 days"]
  press_each(tab, "down down down")
  expect bars(tab).size == 14 and tab.value("Readers waiting") == "13"
}

test "the queue keeps everyone up to the count that the arrow keys end on" {
  set_time_limit(120s)
  tab = open_tab("/")
  everyone = bars(tab)
  var rng = random.new(each(0..4)), count = 14
  tab.focus("Readers waiting")
  for _ in 0..10 {
    is_up = rng.below(2) == 0
    tab.press(if is_up { "up" } else { "down" })
    count += if is_up { 1 } else { -1 }
  }

  tab.press("enter")
  kept = min(count, 14)
  expect tab.count(css(".bar")) == count and bars(tab)[..kept] == everyone[..kept]
}
