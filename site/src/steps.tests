// Steps that several files of page tests share.
import test_tabs { BrowserTab, css, open_tab }

pub fn enter(tab: BrowserTab, field: Str, text: Str) {
  tab.type(field, text)
  tab.press("enter")
}

pub fn titles(tab: BrowserTab) -> List<Text> { tab.texts(css("#open-book option")) }

pub fn is_stored(tab: BrowserTab, word: Str) -> Bool {
  tab.stored_keys(:local).any(key => (tab.stored(:local, key) else "").contains(word))
    or tab.stored_keys(:session).any(key => (tab.stored(:session, key) else "").contains(word))
}

// Dune is the example. Emma is left open, and its one copy is free on days 0, 26, 52 and so on.
pub fn open_two_books() -> BrowserTab {
  tab = open_tab("/")
  enter(tab, "Book", "Dune")
  tab.click("Add a book")
  enter(tab, "Book", "Emma")
  enter(tab, "Readers waiting", "6")
  tab.click("Copies (0)")
  tab.click("Add a print copy")
  tab.click("Queue (6)")
  enter(tab, "Target in days", "30")
  enter(tab, "Price of a copy", "30")
  enter(tab, "Price of a license", "60")
  tab
}
