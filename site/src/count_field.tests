// "Readers waiting". number_fields.tests has what it shares with the other fields for numbers.
import random
import test_tabs { BrowserTab, css, open_tab }
import ./number_fields { leads, strays, try_twelve }
import ./steps { bars, enter, notices, press_each, waits }

with test_tabs

test "a count is enough, and typing its first digit drops nobody" {
  tab = open_tab("/")
  tab.type("Readers waiting", "1")
  enter(tab, "Readers waiting", "16")
  expect tab.value("Name of the 14th reader") == "Nadia"
  expect tab.texts(css(".answer h2")) == ["Reader 16 can expect a turn in 116 days."]
}

test "a count that's negative, too large or blank leaves the queue alone" {
  tab = open_tab("/")
  tab.type("Readers waiting", each("-1", "501", ""))
  tab.press("tab")
  expect tab.count(css(".bar")) == 14
}

test "an arrow counts at once, unless it would drop a named reader" {
  tab = open_tab("/")
  tab.focus("Readers waiting")
  press_each(tab, "down down")
  expect tab.value("Readers waiting") == "12" and bars(tab).size == 14 and tab.is_disabled("Undo")
  tab.press("tab")
  expect bars(tab).size == 12 and bars(tab).last() == "12 Lena"
  expect waits(tab) == ["in 67 days", "in 83 days", "in 99 days"]
  tab.click("Undo")
  expect bars(tab).size == 14 and tab.is_disabled("Undo")
  tab.focus("Readers waiting")
  press_each(tab, "up up")
  expect bars(tab).size == 16 and waits(tab) == ["in 96 days", "in 116 days", "in 136 days"]
  press_each(tab, "down down down")
  expect bars(tab).size == 14 and tab.value("Readers waiting") == "13"
}

test "stepping the count down and back up drops nobody" {
  tab = open_tab("/")
  tab.focus("Readers waiting")
  press_each(tab, "down up enter")
  expect tab.texts(css(".answer h2")) == ["Nadia can expect a turn in 98 days."]
}

test "the queue keeps everyone up to the count that the arrow keys end on" {
  set_time_limit(120s)
  tab = open_tab("/")
  everyone = bars(tab)
  var rng = random.new(each(0..4)), count = 14
  tab.focus("Readers waiting")
  for _ in 0..10 {
    is_up = rng.below(2) == 0
    tab.press(if is_up { "up" } else { "down" })
    count += if is_up { 1 } else { -1 }
  }

  tab.press("enter")
  kept = min(count, 14)
  expect tab.count(css(".bar")) == count and bars(tab)[..kept] == everyone[..kept]
}

fn retype(tab: BrowserTab, field: Str, keys: Str) {
  tab.focus(field)
  press_each(tab, "ctrl+a {keys}")
}

test "a count that's refused drops nobody, and adds nobody" {
  set_time_limit(120s)
  tab = open_tab("/")
  everyone = bars(tab)
  for (keys, typed) in [("1 space 2", "1 2"), ("1 , 0", "1,0"), ("2 , 5", "2,5")] {
    for ending in ["enter", "tab"] {
      retype(tab, "Readers waiting", "{keys} {ending}")
      expect notices(tab).size == 1 and notices(tab)[0].contains("You typed {typed},")
      expect bars(tab) == everyone and tab.is_disabled("Undo")
      expect waits(tab) == ["in 82 days", "in 98 days", "in 114 days"]
    }
  }

  retype(tab, "Readers waiting", "1 2 enter")
  expect bars(tab) == everyone[..12]
  tab.click("Undo")
  expect bars(tab) == everyone and tab.is_disabled("Undo")
}

test "a refused count can be put right without leaving the field" {
  tab = open_tab("/")
  retype(tab, "Readers waiting", "1 space 2 enter")
  expect bars(tab).size == 14
  retype(tab, "Readers waiting", "1 2 {each("enter", "tab")}")
  expect bars(tab).size == 12 and notices(tab).is_empty()
}

test "a count is saved if it's accepted and only then, whatever keys led to it" {
  set_time_limit(120s)
  (lead, ending) = (leads[each(0..leads.size)], each("enter", "tab"))
  tab = open_tab("/")
  try_twelve(tab, "Queue (14)", "Readers waiting", lead, none, ending)
  for stray in strays {
    try_twelve(tab, "Queue (14)", "Readers waiting", lead, stray, ending)
  }
}
