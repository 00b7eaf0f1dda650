// The open book, the chosen reader, and each row's buttons and fields, go by id. Any tab may still
// be holding an id whose book, reader or copy has left, so it must never come to mean another.
import test_tabs { BrowserTab, css, open_tab }
import ./steps { enter, open_text, saved_library }

with test_tabs

type Step =
  | add_reader
  | grow_queue
  | empty_queue
  | remove_last_reader
  | add_copy
  | remove_last_copy
  | add_book
  | remove_book
  | undo
  | redo
  | reload

data Turn { step: Step, is_in_second_tab: Bool }
type Turns = List<Turn> where it.size <= 8

// An earlier version of the page saved this.
const small_list = `{"readers":[{"id":0},{"id":1}],"holdings":[{"id":0,"format":"print"}]}`

// Each book numbers its own readers and copies.
fn saved_ids(tab: BrowserTab) -> List<Text> {
  saved_library(tab).books.flat_map(book => {
    book.list.readers.map(reader => "book {book.id}, reader {reader.id}")
      + book.list.holdings.map(holding => "book {book.id}, copy {holding.id}")
      + ["book {book.id}"]
  })
}

fn take_step(tab: BrowserTab, step: Step) {
  section = if step is :add_copy | :remove_last_copy { 2 } else { 1 }
  tab.click(css("[role=tab]:nth-child({section})"))
  (readers, copies) = (tab.count(css(".reader")), tab.count(css(".copies li")))
  match step {
    :add_reader => {
      tab.paste("Names to add", "Pia")
      tab.press("enter")
    }
    :grow_queue | :empty_queue => {
      enter(tab, "Readers waiting", "{if step is :grow_queue { readers + 2 } else { 0 }}")
    }
    :remove_last_reader => if readers > 0 { tab.click(css(".queue li:last-child .reader button")) }
    :add_copy => tab.click("Add a license")
    :remove_last_copy => if copies > 0 { tab.click(css(".copies li:last-child header button")) }
    :add_book => tab.click("Add a book")
    :remove_book => {
      tab.click(
        if tab.is_enabled("Remove this book") { "Remove this book" } else { "Show an example" }
      )
      if tab.is_visible("Remove the book") { tab.click("Remove the book") }
    }
    :undo => if tab.is_enabled("Undo") { tab.click("Undo") }
    :redo => if tab.is_enabled("Redo") { tab.click("Redo") }
    :reload => tab.reload()
  }
}

test "no id is given out twice, whatever two tabs do to the books" (turns: Turns) {
  set_time_limit(120s)
  first = open_text(small_list)
  second = open_tab("/")
  var given_out = Set.of(saved_ids(first))
  for turn in turns {
    before = saved_ids(first)
    take_step(if turn.is_in_second_tab { second } else { first }, turn.step)
    for id in saved_ids(first).filter(one => not before.has(one)) {
      // Undo and Redo bring back those who were there before, and any other step brings newcomers.
      expect given_out.has(id) == (turn.step is :undo | :redo)
      given_out.add(id)
    }
  }
}
