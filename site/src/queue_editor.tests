// The top of app.tests says when the example's copies come free.
import test_tabs { css, open_tab }

with test_tabs

test "a pasted list joins the back of the queue, without its blank lines" {
  tab = open_tab("/")
  tab.paste("Names to add", " Okafor, Ada \r\n\nPia\n")
  tab.click("Add")
  expect tab.value("Readers waiting") == "16"
  expect tab.value("Name of the 15th reader") == "Okafor, Ada"
  expect tab.texts(css(".answer h2")) == ["Pia can expect a turn in 116 days."]
  expect tab.value("Names to add") == "" and tab.is_disabled("Add")
}

test "Enter adds a name once, however often it's pressed" {
  tab = open_tab("/")
  tab.type("Names to add", "Pia")
  tab.press("enter")
  tab.press("enter")
  expect tab.value("Readers waiting") == "15"
}

test "a count is enough, and typing its first digit drops nobody" {
  tab = open_tab("/")
  tab.type("Readers waiting", "1")
  tab.type("Readers waiting", "16")
  tab.press("enter")
  expect tab.value("Name of the 14th reader") == "Nadia"
  expect tab.texts(css(".answer h2")) == ["Reader 16 can expect a turn in 116 days."]
}

test "a count that's negative, too large or blank leaves the queue alone" {
  tab = open_tab("/")
  tab.type("Readers waiting", each("-1", "501", ""))
  tab.press("tab")
  expect tab.count(css(".bar")) == 14
}

test "the chosen reader stays chosen as those ahead of them leave" {
  tab = open_tab("/")
  tab.type("Place in line", "6")
  tab.click("Remove Ben")
  expect tab.texts(css(".answer h2")) == ["Grace can expect a turn in 31 days."]
  tab.click("Remove Grace")
  expect tab.texts(css(".answer h2")) == ["Nadia can expect a turn in 83 days."]
}

test "a reader can be renamed, and moved up by the keys" {
  tab = open_tab("/")
  tab.type("Name of the 2nd reader", "Benedict")
  tab.press("enter")
  tab.press_in("Move Benedict", "space")
  tab.press("up")
  tab.press("space")
  expect tab.texts(css(".bar"))[..2] == ["1 Benedict", "2 Amara"]
}

test "with nobody waiting, the page answers for a reader who joins today" {
  tab = open_tab("/")
  tab.type("Readers waiting", "0")
  tab.press("enter")
  expect tab.texts(css(".answer h2")) == ["A new reader can expect a turn in 5 days."]
}

test "names that don't all fit are refused, and stay in the field" {
  tab = open_tab("/")
  tab.paste("Names to add", "Pia\n".repeat(487))
  tab.press("enter")
  expect tab.is_visible("A queue holds 500 readers, so there's room for 486 more.")
  expect tab.value("Readers waiting") == "14" and tab.value("Names to add").lines().size == 487
}
