// A tab undoes and redoes its own changes, back to the last one from elsewhere and no further,
// whether or not it has heard of that one.
import json
import random
import test_tabs { BrowserTab, css, open_tab }
import ./library { Library }
import ./steps { bars, enter, open_list, remove_open_book, save_elsewhere, saved_library, titles }
import ./waitlist { Waitlist }

with test_tabs

test "changes are undone and redone one at a time" {
  tab = open_tab("/")
  expect tab.is_disabled("Undo")
  tab.click("Remove Ben")
  tab.click("Remove Dev")
  tab.click("Undo")
  expect bars(tab)[..3] == ["1 Amara", "2 Chloe", "3 Dev"]
  tab.click("Undo")
  expect tab.count(css(".bar")) == 14 and tab.is_disabled("Undo")
  tab.click("Redo")
  tab.reload()
  expect tab.count(css(".bar")) == 13
}

test "an entry that changes nothing leaves nothing to undo" {
  tab = open_tab("/")
  enter(tab, "Name of the 2nd reader", "Ben ")
  expect tab.is_disabled("Undo")
}

test "two tabs edit one list, and neither can undo the other's work" {
  (first, second) = (open_tab("/"), open_tab("/"))
  first.click("Remove Ben")
  second.click("Remove Dev")
  expect bars(first)[..3] == ["1 Amara", "2 Chloe", "3 Elena"]
  expect first.is_disabled("Undo") and not second.is_disabled("Undo")
}

const emma = `{"title":"Emma","readers":[{"id":20,"name":"Pia"}]}`

test "Undo and Redo don't erase a list that this tab hadn't heard of" {
  button = each("Undo", "Redo")
  tab = open_tab("/")
  for step in ["Remove Ben", "Remove Dev", "Undo"] { tab.click(step) }
  tab.store(:local, "waitlist", emma, is_heard: false)
  tab.click(button)
  expect tab.value("Book") == "Emma" and tab.is_disabled("Undo") and tab.is_disabled("Redo")
  expect tab.is_visible("Another tab has changed the list, so that step is gone.")
  tab.reload()
  expect tab.value("Book") == "Emma"
}

test "Undo brings back a list that this tab only heard of as it was removing its own" {
  tab = open_tab("/")
  tab.click("Remove Ben")
  tab.store(:local, "waitlist", emma, is_heard: false)
  for button in ["Remove this book", "Remove the book", "Remove the book"] { tab.click(button) }
  expect tab.is_enabled("Undo")
  tab.click("Undo")
  expect tab.value("Book") == "Emma" and tab.is_disabled("Undo")
}

type Step = retitle | undo | redo | save_elsewhere(is_heard: Bool)
type Steps = List<Step> where it.size <= 10

test "Undo and Redo move through this tab's changes, and never erase another's" (steps: Steps) {
  tab = open_list(Waitlist())
  var title = "", earlier = List<Text>(), later = List<Text>()
  for at, step in steps {
    match step {
      :retitle => {
        earlier.push(replace(edit title, "Here {at}"))
        later.clear()
        enter(tab, "Book", title)
      }
      :undo => {
        if earlier.pop() is some(version) { later.push(replace(edit title, version)) }
        if tab.is_enabled("Undo") { tab.click("Undo") }
      }
      :redo => {
        if later.pop() is some(version) { earlier.push(replace(edit title, version)) }
        if tab.is_enabled("Redo") { tab.click("Redo") }
      }
      :save_elsewhere(is_heard) => {
        title = "Elsewhere {at}"
        earlier.clear()
        later.clear()
        save_elsewhere(tab, Library(Waitlist(title: title)), is_heard)
      }
    }

    expect saved_library(tab).books[0].list.title == title
  }
}

// Dune is the example, and Emma is empty.
fn remove_dune() -> BrowserTab {
  tab = open_tab("/")
  enter(tab, "Book", "Dune")
  tab.click("Add a book")
  enter(tab, "Book", "Emma")
  tab.type("Open book", "Dune")
  for button in ["Remove this book", "Remove the book"] { tab.click(button) }
  tab
}

fn expect_dune_back(tab: BrowserTab) {
  expect titles(tab) == ["Dune", "Emma"] and tab.value("Book") == "Dune"
  expect tab.is_visible("Queue (14)") and tab.is_visible("Copies (4)")
  expect tab.texts(css(".everyone tbody button")).join(" ")
    == "Amara Ben Chloe Dev Elena Farid Grace Hugo Ines Jonas Kofi Lena Mateo Nadia"
  tab.type("Open book", "Emma")
  expect tab.is_visible("Queue (0)")
}

test "a removed book comes back after 205 presses of an arrow, and Redo takes it away again" {
  set_time_limit(960s)
  tab = remove_dune()
  tab.focus("Readers waiting")
  for _ in 0..205 { tab.press("up") }
  tab.focus("Undo")
  for _ in 0..206 { tab.press("enter") }
  expect_dune_back(tab)
  tab.focus("Redo")
  for _ in 0..206 { tab.press("enter") }
  expect tab.is_disabled("Redo") and titles(tab) == ["Emma"] and tab.is_visible("Queue (205)")
}

test "a removed book comes back after 999 other changes" {
  set_time_limit(960s)
  tab = remove_dune()
  for count in 1..=999 { enter(tab, "Readers waiting", "{count % 2}") }
  for _ in 0..1000 { tab.click("Undo") }
  expect_dune_back(tab)
}

// All that's saved, apart from which ids have been used.
fn contents(tab: BrowserTab) -> Text {
  library = saved_library(tab)
  books = library.books.map(book => {
    "{book.id} {book.list.title} {json.encode(book.list.readers)} {json.encode(book.list.target)}"
  })

  "{books.join(", ")} {library.budget else 0}"
}

fn change_something(tab: BrowserTab, kind: Int, number: Int) {
  match kind {
    0 => if titles(tab).size < 3 { tab.click("Add a book") }
    1 => if tab.is_enabled("Remove this book") { remove_open_book(tab) }
    2 => enter(tab, "Book", "Title {number}")
    3 => enter(tab, "Readers waiting", "{number % 3}")
    4 => enter(tab, "Target in days", "{number}")
    else => enter(tab, "Budget", "{number}")
  }
}

test "Undo goes back through every change since the page was loaded, over 1,000 of any kinds" {
  set_time_limit(960s)
  tab = open_list(Waitlist())
  var rng = random.new(1), versions: List<Text> = [contents(tab)]
  while versions.size <= 1100 {
    change_something(tab, rng.below(6), versions.size)
    if contents(tab) != versions.last() { versions.push(contents(tab)) }
  }

  for version in versions.reversed()[1..] {
    tab.click("Undo")
    expect contents(tab) == version
  }

  expect tab.is_disabled("Undo")
}
