// Steps that several files of page tests share.
import json
import test_tabs { BrowserTab, css, open_blank_tab, open_tab }
import ./library { Library }
import ./waitlist { Waitlist }

// The example, with the section that has this label shown.
pub fn open_section(label: Str) -> BrowserTab {
  tab = open_tab("/")
  tab.click(label)
  tab
}

pub fn open_copies() -> BrowserTab { open_section("Copies (4)") }

// Amara is first in line, so her dates follow whichever copy is back first.
pub fn open_copies_for_amara() -> BrowserTab {
  tab = open_tab("/")
  tab.type("Place in line", "0")
  tab.click("Copies (4)")
  tab
}

// Dune is the example. Emma is left open, and its one copy is free on days 0, 26, 52 and so on.
pub fn open_two_books() -> BrowserTab {
  tab = open_tab("/")
  enter(tab, "Book", "Dune")
  tab.click("Add a book")
  enter(tab, "Book", "Emma")
  enter(tab, "Readers waiting", "6")
  tab.click("Copies (0)")
  tab.click("Add a print copy")
  tab.click("Queue (6)")
  enter(tab, "Target in days", "30")
  enter(tab, "Price of a copy", "30")
  enter(tab, "Price of a license", "60")
  tab
}

// Opens the page on a device that has this text saved, or nothing.
pub fn open_text(text: Str?) -> BrowserTab {
  tab = open_blank_tab()
  tab.store(:local, "waitlist", text)
  tab.visit("/")
  tab
}

pub fn open_library(library: Library) -> BrowserTab { open_text(json.encode(library)) }

pub fn open_list(list: Waitlist) -> BrowserTab { open_library(Library(list)) }

pub fn enter(tab: BrowserTab, field: Str, text: Str) {
  tab.type(field, text)
  tab.press("enter")
}

pub fn type_and_leave(tab: BrowserTab, field: Str, text: Str) {
  tab.type(field, text)
  tab.focus("Book")
}

// Presses keys such as "0 4 enter", one after another.
pub fn press_each(tab: BrowserTab, keys: Str) {
  for key in keys.split(' ') { tab.press(key) }
}

// This says yes to the question, if there is one.
pub fn remove_open_book(tab: BrowserTab) {
  tab.click("Remove this book")
  if tab.is_visible("Remove the book") { tab.click("Remove the book") }
}

// Another tab saves this library, and this one may not hear of it.
pub fn save_elsewhere(tab: BrowserTab, library: Library, is_heard: Bool) {
  tab.store(:local, "waitlist", json.encode(library), is_heard: is_heard)
}

// Stet's own notices, and then the page's.
pub fn notices(tab: BrowserTab) -> List<Text> { tab.texts(css("#notices > *, .toast")) }

// The chosen reader's early, typical and late waits.
pub fn waits(tab: BrowserTab) -> List<Text> { tab.texts(css(".stamp .wait")) }

// The chart's bars in queue order, as in "1 Amara".
pub fn bars(tab: BrowserTab) -> List<Text> { tab.texts(css(".bar")) }

// Where each copy is, as in "due in 2 days".
pub fn states(tab: BrowserTab) -> List<Text> { tab.texts(css(".state")) }

pub fn titles(tab: BrowserTab) -> List<Text> { tab.texts(css("#open-book option")) }

pub fn saved_text(tab: BrowserTab) -> Text? { tab.stored(:local, "waitlist") }

pub fn saved_library(tab: BrowserTab) -> Library {
  json.decode_saved<Library>(saved_text(tab) else panic("the test saves a list first"))
}

pub fn is_stored(tab: BrowserTab, word: Str) -> Bool {
  tab.stored_keys(:local).any(key => (tab.stored(:local, key) else "").contains(word))
    or tab.stored_keys(:session).any(key => (tab.stored(:session, key) else "").contains(word))
}
