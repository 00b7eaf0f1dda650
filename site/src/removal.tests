// A book is only removed once the person has agreed to a question that describes it.
import test_tabs { BrowserTab, css, open_tab }
import ./steps {
  enter, is_stored, open_section, open_text, saved_library, saved_text, titles, waits,
}

with test_tabs

fn open_dune() -> BrowserTab {
  tab = open_tab("/")
  tab.type("Book", "Dune")
  tab.click("Remove this book")
  tab
}

fn is_asking(tab: BrowserTab) -> Bool { tab.count(css("dialog")) > 0 }

test "the question gives the title and the numbers, and declining it changes nothing" {
  tab = open_dune()
  expect is_asking(tab)
  expect tab.has_text(css("dialog"), "Remove “Dune”?")
  expect tab.has_text(css("dialog"), "It has 14 readers and 4 copies.")
  expect tab.is_focused("Cancel")
  tab.press(each("escape", "enter"))
  expect not is_asking(tab) and tab.is_focused("Remove this book")
  tab.reload()
  expect tab.value("Book") == "Dune"
    and tab.is_visible("Queue (14)")
    and tab.is_visible("Copies (4)")
}

test "confirming removes the book, one Undo brings it back, and no name stays on the device" {
  tab = open_dune()
  tab.click("Remove the book")
  expect tab.value("Book") == "" and tab.is_visible("Queue (0)") and tab.is_visible("Copies (0)")
  expect tab.is_visible("The book is removed. Undo brings it back.") and tab.is_focused("Book")
  tab.click("Undo")
  expect tab.value("Book") == "Dune"
    and tab.is_visible("Queue (14)")
    and tab.is_visible("Copies (4)")
  expect is_stored(tab, "Nadia")
  for button in ["Remove this book", "Remove the book"] { tab.click(button) }
  tab.reload()
  expect not is_stored(tab, "Nadia") and tab.stored_keys(:session) == ["open book"]
}

test "the untouched example is removed without a question, each time that it's shown" {
  tab = open_tab("/")
  for button in ["Remove this book", "Show an example", "Remove this book"] {
    tab.click(button)
    expect not is_asking(tab)
  }

  expect tab.is_visible("Queue (0)")
}

test "an example that's shown again has the library's own terms, and goes without a question" {
  tab = open_section("Loans")
  enter(tab, "Loan length", "14")
  for button in ["Remove this book", "Remove the book", "Show an example"] { tab.click(button) }
  expect tab.value("Loan length") == "14" and tab.has_text(css(".answer h2"), "Nadia")
  expect waits(tab) == ["in 61 days", "in 77 days", "in 93 days"]
  tab.click("Remove this book")
  expect not is_asking(tab) and tab.is_visible("Queue (0)")
}

test "the empty book that follows the only one keeps its terms, and can be undone" {
  tab = open_section("Loans")
  tab.type("Loan length", "28")
  for button in ["Remove this book", "Remove the book"] { tab.click(button) }
  expect tab.value("Book") == "" and tab.value("Loan length") == "28"
  expect tab.is_visible("Add a copy to see who has it when.")
  tab.click("Undo")
  expect tab.texts(css(".answer h2")) == ["Nadia can expect a turn in 119 days."]
}

test "a double click on Remove this book leaves it blank, with the example on offer" {
  tab = open_tab("/")
  tab.double_click("Remove this book")
  expect tab.count(css(".bar")) == 0
  tab.click("Show an example")
  expect tab.count(css(".bar")) == 14
}

test "a double click removes one book, even if the next would go without a question" {
  tab = open_tab("/")
  for _ in 0..3 { tab.click("Add a book") }
  tab.double_click("Remove this book")
  expect titles(tab).size == 2
}

test "a book that another tab changes meanwhile isn't removed until it has been in the question" {
  (tab, other) = (open_dune(), open_tab("/"))
  enter(other, "Names to add", "Pia")
  tab.click("Remove the book")
  expect is_stored(tab, "Pia") and tab.is_focused("Cancel")
  expect tab.has_text(css("dialog"), "Another tab has changed the list. It has 15 readers and 4")
  tab.click("Remove the book")
  expect not is_stored(tab, "Pia")
  tab.click("Undo")
  expect other.is_visible("Queue (15)")
}

test "the second half of a double click doesn't answer a question that the first half opened" {
  tab = open_tab("/")
  tab.click("Remove Ben")
  tab.double_click("Remove this book")
  open_tab("/").click("Remove Dev")
  tab.double_click("Remove the book")
  expect is_stored(tab, "Nadia") and tab.has_text(css("dialog"), "It has 12 readers")
}

test "a book that couldn't be saved is asked about too" {
  tab = open_tab("/")
  tab.set_storage_full(true)
  for button in ["Remove Ben", "Remove this book"] { tab.click(button) }
  expect tab.has_text(css("dialog"), "It has 13 readers")
  tab.click("Remove the book")
  expect not is_asking(tab) and tab.is_visible("Queue (0)")
}

test "the question fits a phone, with a title of any length" {
  tab = open_tab("/")
  tab.resize(320, 600)
  tab.type("Book", "W".repeat(200))
  tab.click("Remove this book")
  box = tab.bounding_box(css("dialog"))
  expect box.x >= 0.0
    and box.x + box.width <= 320.0
    and not tab.overflows_horizontally(css("dialog"))
  tab.click("Remove the book")
  expect tab.is_visible("Queue (0)")
}

// A saved list, and what a question has to say of it.
table Sample | saved: Str                                 | title: Str  | size: Str {
  blank      | `{}`                                       | "this book" | "0 readers and 0 copies"
  title_only | `{"title":"Emma"}`                         | "“Emma”"    | "0 readers and 0 copies"
  one_reader | `{"readers":[{"id":1,"name":"Pia"}]}`      | "this book" | "1 reader and 0 copies"
  renamed    | `{"readers":[{"id":1,"name":"Quinn"}]}`    | "this book" | "1 reader and 0 copies"
  one_copy   | `{"holdings":[{"id":1,"format":"print"}]}` | "this book" | "0 readers and 1 copy"
}

fn Sample.needs_a_question(self) -> Bool { self is not :blank and self is not :title_only }

// The book has to be in the question, and still saved, and is replaced only on a yes.
fn answer_for(tab: BrowserTab, sample: Sample, answer: Str) {
  expect saved_text(tab) == sample.saved
  expect tab.has_text(css("dialog"), "Remove {sample.title}?")
  expect tab.has_text(css("dialog"), "It has {sample.size}.")
  tab.click(answer)
}

fn expect_outcome(tab: BrowserTab, sample: Sample, is_replaced: Bool, by_example: Bool = false) {
  expect not is_asking(tab)
  if not is_replaced {
    expect saved_text(tab) == sample.saved and tab.is_disabled("Undo")
    return
  }

  list = saved_library(tab).books[0].list
  expect (list.readers.size, list.holdings.size) == if by_example { (14, 4) } else { (0, 0) }
  expect not is_stored(tab, "Emma")
}

test "no button replaces saved readers or copies unasked, even if this tab hasn't heard of them" {
  set_time_limit(120s)

  // With nothing saved, the page opens on the example.
  shown: Sample? = each(none, some(Sample.blank), some(Sample.title_only))
  (sample, answer) = (Sample.all[each(1..Sample.all.size)], each("Cancel", "Remove the book"))
  tab = open_text(shown.map(one => Text(one.saved)))
  tab.store(:local, "waitlist", sample.saved, is_heard: each(true, false))
  by_example = tab.is_visible("Show an example")
  tab.click(if by_example { "Show an example" } else { "Remove this book" })
  if sample.needs_a_question() { answer_for(tab, sample, answer) }
  expect_outcome(
    tab,
    sample,
    answer != "Cancel" or not sample.needs_a_question(),
    by_example: by_example,
  )
}

test "a yes counts only for the list in the question, whatever is saved in its place" {
  set_time_limit(120s)
  (sample, answer) = (Sample.all[each(0..Sample.all.size)], each("Cancel", "Remove the book"))
  tab = open_text(Sample.one_reader.saved)
  tab.click("Remove this book")
  if sample != :one_reader {
    tab.store(:local, "waitlist", sample.saved, is_heard: each(true, false))
    tab.click("Remove the book")
  }

  answer_for(tab, sample, answer)
  expect_outcome(tab, sample, answer != "Cancel")
}

// Stet sets aside the text of a list if a save drops one of its fields.
test "a removed book's names are gone even if it had a field that this version doesn't know" {
  list = `{"shelf":"B2","readers":[{"id":1,"name":"Pia"}]}`
  tab = open_text(each(list, `{"stet_version":2,"books":[{"id":0,"list":` + list + "}]}"))
  if each(false, true) { tab.type("Book", "Emma") }
  for button in ["Remove this book", "Remove the book"] { tab.click(button) }
  expect not is_stored(tab, "Pia")
}
