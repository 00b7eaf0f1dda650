// The chosen reader, and each row's buttons and fields, go by id. Any tab may still be holding an
// id whose reader or copy has left, so it must never come to mean another.
import json
import test_tabs { BrowserTab, css, open_blank_tab, open_tab }
import ./library { Library }
import ./waitlist { Waitlist }

with test_tabs

type Step =
  | add_reader
  | grow_queue
  | empty_queue
  | remove_last_reader
  | add_copy
  | remove_last_copy
  | start_afresh
  | undo
  | redo
  | reload

data Turn { step: Step, is_in_second_tab: Bool }
type Turns = List<Turn> where it.size <= 8

// An earlier version of the page saved this.
const small_list = `{"readers":[{"id":0},{"id":1}],"holdings":[{"id":0,"format":"print"}]}`

fn saved_list(tab: BrowserTab) -> Waitlist {
  text = tab.stored(:local, "waitlist") else panic("the test saves a list first")
  json.decode_saved<Library>(text).books[0].list
}

fn ids_in(list: Waitlist) -> List<Text> {
  list.readers.map(reader => "reader {reader.id}")
    + list.holdings.map(holding => "copy {holding.id}")
}

fn take_step(tab: BrowserTab, step: Step) {
  list = saved_list(tab)
  (readers, copies) = (list.readers.size, list.holdings.size)
  tab.click(
    if step is :add_copy | :remove_last_copy { "Copies ({copies})" } else { "Queue ({readers})" }
  )
  match step {
    :add_reader => {
      tab.paste("Names to add", "Pia")
      tab.press("enter")
    }
    :grow_queue | :empty_queue => {
      tab.type("Readers waiting", "{if step is :grow_queue { readers + 2 } else { 0 }}")
      tab.press("enter")
    }
    :remove_last_reader => if readers > 0 { tab.click(css(".queue li:last-child .reader button")) }
    :add_copy => tab.click("Add a license")
    :remove_last_copy => if copies > 0 { tab.click(css(".copies li:last-child button")) }
    :start_afresh => {
      tab.click(
        if tab.is_enabled("Start a new list") { "Start a new list" } else { "Show an example" }
      )
      if tab.is_visible("Clear the list") { tab.click("Clear the list") }
    }
    :undo => if tab.is_enabled("Undo") { tab.click("Undo") }
    :redo => if tab.is_enabled("Redo") { tab.click("Redo") }
    :reload => tab.reload()
  }
}

test "no id is given out twice, whatever two tabs do to the list" (turns: Turns) {
  set_time_limit(120s)
  first = open_blank_tab()
  first.store(:local, "waitlist", small_list)
  first.visit("/")
  second = open_tab("/")
  var given_out = Set.of(ids_in(saved_list(first)))
  for turn in turns {
    before = ids_in(saved_list(first))
    take_step(if turn.is_in_second_tab { second } else { first }, turn.step)
    for id in ids_in(saved_list(first)).filter(one => not before.has(one)) {
      // Undo and Redo bring back those who were there before, and any other step brings newcomers.
      expect given_out.has(id) == (turn.step is :undo | :redo)
      given_out.add(id)
    }
  }
}
