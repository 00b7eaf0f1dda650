// A number's field leaves out a key that it doesn't know, so its text can read as a number that
// nobody typed. Such an entry is refused. These run in Chromium.
import test_tabs { BrowserTab, css, open_tab }
import ./steps { notices, press_each, waits }

with test_tabs

fn retype(tab: BrowserTab, field: Str, keys: Str) {
  tab.focus(field)
  press_each(tab, "ctrl+a {keys}")
}

fn queue(tab: BrowserTab) -> List<Text> { tab.texts(css(".bar")) }

test "a count that's refused drops nobody, and adds nobody" {
  set_time_limit(120s)
  tab = open_tab("/")
  everyone = queue(tab)
  for (keys, typed) in [("1 space 2", "1 2"), ("1 , 0", "1,0"), ("2 , 5", "2,5")] {
    for ending in ["enter", "tab"] {
      retype(tab, "Readers waiting", "{keys} {ending}")
      expect notices(tab).size == 1 and notices(tab)[0].contains("You typed {typed},")
      expect queue(tab) == everyone and tab.is_disabled("Undo")
      expect waits(tab) == ["in 82 days", "in 98 days", "in 114 days"]
    }
  }

  retype(tab, "Readers waiting", "1 2 enter")
  expect queue(tab) == everyone[..12]
  tab.click("Undo")
  expect queue(tab) == everyone and tab.is_disabled("Undo")
}

test "a refused count can be put right without leaving the field" {
  tab = open_tab("/")
  retype(tab, "Readers waiting", "1 space 2 enter")
  expect queue(tab).size == 14
  retype(tab, "Readers waiting", "1 2 {each("enter", "tab")}")
  expect queue(tab).size == 12 and notices(tab).is_empty()
}
