// A list is only cleared once the person has agreed to a question that describes it.
import test_tabs { BrowserTab, css, open_tab }

with test_tabs

fn open_dune() -> BrowserTab {
  tab = open_tab("/")
  tab.type("Book", "Dune")
  tab.click("Start a new list")
  tab
}

fn is_asking(tab: BrowserTab) -> Bool { tab.count(css("dialog")) > 0 }

fn is_stored(tab: BrowserTab, word: Str) -> Bool {
  tab.stored_keys(:local).any(key => (tab.stored(:local, key) else "").contains(word))
}

test "the question gives the title and the numbers, and declining it changes nothing" {
  tab = open_dune()
  expect is_asking(tab)
  expect tab.has_text(css("dialog"), "Clear “Dune”?")
  expect tab.has_text(css("dialog"), "It has 14 readers and 4 copies.")
  expect tab.is_focused("Cancel")
  tab.press(each("escape", "enter"))
  expect not is_asking(tab) and tab.is_focused("Start a new list")
  tab.reload()
  expect tab.value("Book") == "Dune"
    and tab.is_visible("Queue (14)")
    and tab.is_visible("Copies (4)")
}

test "confirming clears the list, one Undo brings it back, and no name stays on the device" {
  tab = open_dune()
  tab.click("Clear the list")
  expect tab.value("Book") == "" and tab.is_visible("Queue (0)") and tab.is_visible("Copies (0)")
  expect tab.is_visible("The list is cleared. Undo brings it back.") and tab.is_focused("Book")
  tab.click("Undo")
  expect tab.value("Book") == "Dune"
    and tab.is_visible("Queue (14)")
    and tab.is_visible("Copies (4)")
  expect is_stored(tab, "Nadia")
  for button in ["Start a new list", "Clear the list"] { tab.click(button) }
  tab.reload()
  expect not is_stored(tab, "Nadia") and tab.stored_keys(:session).is_empty()
}

test "the untouched example is cleared without a question, each time that it's shown" {
  tab = open_tab("/")
  for button in ["Start a new list", "Show an example", "Start a new list"] {
    tab.click(button)
    expect not is_asking(tab)
  }

  expect tab.is_visible("Queue (0)")
}

test "a list that another tab changes meanwhile isn't cleared until it has been in the question" {
  (tab, other) = (open_dune(), open_tab("/"))
  other.type("Names to add", "Pia")
  other.press("enter")
  tab.click("Clear the list")
  expect is_stored(tab, "Pia") and tab.is_focused("Cancel")
  expect tab.has_text(css("dialog"), "Another tab has changed the list. It has 15 readers and 4")
  tab.click("Clear the list")
  expect not is_stored(tab, "Pia")
  tab.click("Undo")
  expect other.is_visible("Queue (15)")
}
