// Saved text that can't be read is announced, and stays on the device until it's discarded.
import random
import test_tabs { BrowserTab, css, open_tab }
import ./steps { enter, open_text, saved_text, titles }

with test_tabs

const cut_short = `{"title":"Dune","readers":[`

fn count_unread(tab: BrowserTab) -> Int { tab.count(css(".unread .alert")) }

fn stored_texts(tab: BrowserTab) -> List<Text> {
  tab.stored_keys(:local).filter_map(key => tab.stored(:local, key))
}

test "a saved list that can't be read has a notice, through edits and reloads, until it's discarded" {
  tab = open_text(cut_short)
  expect tab.is_visible("Example list") and tab.is_visible("Queue (14)")
  expect count_unread(tab) == 1 and tab.has_text(css(".unread"), "The saved list couldn't be read.")
  enter(tab, "Names to add", "Pia")
  tab.reload()
  tab.click("Download the text")
  expect count_unread(tab) == 1 and tab.downloads().map(file => file.text()) == [cut_short]
  tab.click("Discard the text")
  tab.reload()
  expect count_unread(tab) == 0 and tab.is_visible("Queue (15)")
  expect not stored_texts(tab).any(text => text.contains("Dune"))
}

test "a first visit has no notice, and nor has a list that was saved" {
  tab = open_tab("/")
  expect count_unread(tab) == 0
  tab.click("Remove Ben")
  tab.reload()
  expect count_unread(tab) == 0
}

test "a saved list that can't be read gives way to the example" {
  tab = open_text(`{"terms":{"loan_days":0}}`)
  expect tab.count(css(".bar")) == 14
}

test "a saved list in which two readers or two copies share an id can't be read" {
  stored = each(
    `{"readers":[{"id":1},{"id":2},{"id":1}]}`,
    `{"holdings":[{"id":1,"format":"print"},{"id":1,"format":"print"}]}`,
  )
  tab = open_text(stored)
  expect tab.count(css(".bar")) == 14
}

fn text_with_books(count: Size) -> Text {
  books = List.filled_by(count, id => "\{\"id\":{id},\"list\":\{\"title\":\"Book {id}\"}}")
  "\{\"stet_version\":2,\"books\":[{books.join(",")}],\"last_id\":{count - 1}}"
}

test "a saved text with 30 books is read, and one with 31 can't be" {
  tab = open_text(text_with_books(30))
  expect titles(tab).size == 30 and count_unread(tab) == 0
  tab.store(:local, "waitlist", text_with_books(31))
  tab.reload()
  expect titles(tab) == ["The Left Hand of Darkness"] and count_unread(tab) == 1
  expect tab.has_text(css(".unread"), "The saved list couldn't be read.")
}

test "any text that can't be read is offered exactly as it was, and discarding it leaves no trace" {
  set_time_limit(120s)
  text = each(
    "",
    "null",
    "\u{feff} Zoë\r\n\t李 📚\0\n",
    `{"terms":{"loan_days":0}}`,
    `{"readers":[{"id":1},{"id":1}]}`,
  )
  tab = open_text(text)
  step = each("Loans", "Remove Ben", "Remove this book")
  tab.click(step)
  tab.click("Download the text")
  expect tab.downloads().map(file => file.body) == [text.bytes.list()]
  tab.click("Discard the text")
  expect count_unread(tab) == 0 and not stored_texts(tab).has(text)
  expect tab.is_enabled("Undo") == (step != "Loans")
}

type Step = spoil | spoil_unheard | retitle | reload | discard_first | discard_in_another_tab

// A text that this tab hasn't heard of may go unannounced, but only until it next saves or loads.
test "each unread text is kept and announced until it's discarded, whatever comes between" {
  set_time_limit(120s)
  tab = open_text(`{"title":"Emma"}`)
  var rng = random.new(each(0..12)), kept = List<Text>(), is_up_to_date = true
  for at in 10..35 {
    step = Step.all[rng.below(Step.all.size)]
    match step {
      :spoil | :spoil_unheard => {
        // Whatever was in the list's place is written over, by something other than this page.
        written_over = saved_text(tab)
        kept.retain(text => text != written_over)
        kept.push("Spoiled {at}")
        is_up_to_date = step is :spoil
        tab.store(:local, "waitlist", "Spoiled {at}", is_heard: is_up_to_date)
      }
      :retitle => {
        enter(tab, "Book", "Title {at}")
        is_up_to_date = true
      }
      :reload => {
        tab.reload()
        is_up_to_date = true
      }
      :discard_first | :discard_in_another_tab => {
        discarder = if step is :discard_first { tab } else { open_tab("/") }
        if count_unread(discarder) > 0 {
          for button in [1, 2] {
            discarder.click(css(".unread .alert:first-child button:nth-of-type({button})"))
          }

          downloaded = discarder.downloads().last()?.text()
          kept.retain(text => text != downloaded)
        }

        if step is :discard_in_another_tab { discarder.close() }
      }
    }

    expect stored_texts(tab).filter(text => text.starts_with("Spoiled")).sorted() == kept
    if is_up_to_date { expect count_unread(tab) == kept.size }
  }
}

test "discarding a text doesn't take a list that another tab has saved in its place" {
  tab = open_text(cut_short)
  emma = `{"title":"Emma"}`
  tab.store(:local, "waitlist.unread", cut_short, is_heard: false)
  tab.store(:local, "waitlist", emma, is_heard: false)
  tab.click("Discard the text")
  expect stored_texts(tab) == [emma]
}

test "discarding a text keeps the list on the page, even if that couldn't be saved beside it" {
  is_full = each(true, false)
  tab = if is_full { open_text(cut_short) } else { open_tab("/") }
  tab.set_storage_full(is_full)
  tab.click("Remove Ben")
  tab.set_storage_full(false)
  if not is_full { tab.store(:local, "waitlist", cut_short) }
  tab.click("Discard the text")
  tab.reload()
  expect count_unread(tab) == 0 and tab.is_visible("Queue (13)")
}

test "two notices fit a phone, and a double click discards just one text" {
  tab = open_text(cut_short)
  tab.store(:local, "waitlist.unread", "An older text")
  tab.resize(320, 700)
  expect tab.texts(css(".unread b"))
    == ["Saved list 1 of 2 couldn't be read.", "Saved list 2 of 2 couldn't be read."]
  expect not tab.overflows_horizontally(css("html"))
  tab.double_click(css(".unread .alert:first-child button", text: "Discard the text"))
  expect stored_texts(tab) == [cut_short]
}
