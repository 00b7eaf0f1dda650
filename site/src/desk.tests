// The chosen reader and the what-if, as the queue and the open book change.
import test_tabs { css, open_tab }
import ./steps { enter, open_two_books, waits }

with test_tabs

test "a plan for one book isn't carried over to the next" {
  tab = open_tab("/")
  tab.click("One more license")
  tab.click("Remove this book")
  expect tab.texts(css(".stepper span")) == ["+0 print", "+0 licenses", "21-day loans"]
}

test "switching keeps the outlook, chooses the last in line and drops the what-if" {
  tab = open_two_books()
  tab.click(css(".segmented button", text: "Late"))
  tab.type("Place in line", each("0", "6"))
  tab.click("One more license")
  tab.type("Open book", "Dune")
  expect tab.texts(css(".story")) == ["Nadia has Print 3 from Jun 23, 2027 to Jul 23, 2027."]
  tab.type("Open book", "Emma")
  expect tab.texts(css(".stepper span")) == ["+0 print", "+0 licenses", "21-day loans"]
  expect waits(tab) == ["in 110 days", "in 130 days", "in 150 days"]
}

test "the chosen reader stays chosen as those ahead of them leave" {
  tab = open_tab("/")
  tab.type("Place in line", "6")
  tab.click("Remove Ben")
  expect tab.texts(css(".answer h2")) == ["Grace can expect a turn in 31 days."]
  tab.click("Remove Grace")
  expect tab.texts(css(".answer h2")) == ["Nadia can expect a turn in 83 days."]
}

test "someone who joins isn't taken for a chosen reader who has left, in any tab" {
  tab = open_tab("/")
  tab.click(css(".bar", text: "14 Nadia"))
  editor = if each(false, true) { open_tab("/") } else { tab }
  editor.click("Remove Nadia")
  editor.paste("Names to add", "Pia\nQuinn")
  editor.press("enter")
  expect tab.texts(css(".answer h2")) == ["Quinn can expect a turn in 109 days."]
}

test "a chosen reader who is removed by mistake is chosen again by Undo" {
  tab = open_tab("/")
  tab.click(css(".bar", text: "7 Grace"))
  tab.click("Remove Grace")
  tab.click("Undo")
  expect tab.texts(css(".answer h2")) == ["Grace can expect a turn in 38 days."]
}

test "a reader whom Undo brings back isn't taken for a chosen one who had their place" {
  tab = open_tab("/")
  enter(tab, "Readers waiting", "12")
  enter(tab, "Names to add", "Pia")
  tab.click(css(".bar", text: "13 Pia"))
  tab.click("Undo")
  tab.click("Undo")
  expect tab.texts(css(".answer h2")) == ["Nadia can expect a turn in 98 days."]
}

test "a reader whom Redo brings back isn't taken for a chosen one who has left" {
  tab = open_tab("/")
  tab.click("Remove Nadia")
  tab.paste("Names to add", "Pia\nQuinn")
  tab.press("enter")
  for _ in 0..2 { tab.click("Undo") }
  tab.click(css(".bar", text: "14 Nadia"))
  for _ in 0..2 { tab.click("Redo") }
  expect tab.texts(css(".answer h2")) == ["Quinn can expect a turn in 109 days."]
}

test "someone who joins in another tab isn't taken for a chosen reader who was removed in this one" {
  (here, there) = (open_tab("/"), open_tab("/"))
  here.click(css(".bar", text: "14 Nadia"))
  here.click("Remove Nadia")
  there.paste("Names to add", "Pia\nQuinn")
  there.press("enter")
  expect here.texts(css(".answer h2")) == ["Quinn can expect a turn in 109 days."]
}
