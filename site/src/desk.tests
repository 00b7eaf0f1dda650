import test_tabs { css, open_tab, wait }
import ./steps { bars, enter, open_section, open_text }

with test_tabs

test "the list outlasts a reload, and its due dates stay where they were" {
  tab = open_tab("/")
  expect tab.is_visible("Example list")
  tab.click("Remove Ben")
  expect not tab.is_visible("Example list")
  wait(48h)
  tab.reload()
  expect tab.texts(css(".answer h2")) == ["Nadia can expect a turn in 88 days."]
}

test "changes are undone and redone one at a time" {
  tab = open_tab("/")
  expect tab.is_disabled("Undo")
  tab.click("Remove Ben")
  tab.click("Remove Dev")
  tab.click("Undo")
  expect bars(tab)[..3] == ["1 Amara", "2 Chloe", "3 Dev"]
  tab.click("Undo")
  expect tab.count(css(".bar")) == 14 and tab.is_disabled("Undo")
  tab.click("Redo")
  tab.reload()
  expect tab.count(css(".bar")) == 13
}

test "the empty book that follows the only one keeps its terms, and can be undone" {
  tab = open_section("Loans")
  tab.type("Loan length", "28")
  for button in ["Remove this book", "Remove the book"] { tab.click(button) }
  expect tab.value("Book") == "" and tab.value("Loan length") == "28"
  expect tab.is_visible("Add a copy to see who has it when.")
  tab.click("Undo")
  expect tab.texts(css(".answer h2")) == ["Nadia can expect a turn in 119 days."]
}

test "a double click on Remove this book leaves it blank, with the example on offer" {
  tab = open_tab("/")
  tab.double_click("Remove this book")
  expect tab.count(css(".bar")) == 0
  tab.click("Show an example")
  expect tab.count(css(".bar")) == 14
}

test "two tabs edit one list, and neither can undo the other's work" {
  (first, second) = (open_tab("/"), open_tab("/"))
  first.click("Remove Ben")
  second.click("Remove Dev")
  expect bars(first)[..3] == ["1 Amara", "2 Chloe", "3 Elena"]
  expect first.is_disabled("Undo") and not second.is_disabled("Undo")
}

const emma = `{"title":"Emma","readers":[{"id":20,"name":"Pia"}]}`

test "Undo and Redo don't erase a list that this tab hadn't heard of" {
  button = each("Undo", "Redo")
  tab = open_tab("/")
  for step in ["Remove Ben", "Remove Dev", "Undo"] { tab.click(step) }
  tab.store(:local, "waitlist", emma, is_heard: false)
  tab.click(button)
  expect tab.value("Book") == "Emma" and tab.is_disabled("Undo") and tab.is_disabled("Redo")
  expect tab.is_visible("Another tab has changed the list, so that step is gone.")
  tab.reload()
  expect tab.value("Book") == "Emma"
}

test "Undo brings back a list that this tab only heard of as it was clearing its own" {
  tab = open_tab("/")
  tab.click("Remove Ben")
  tab.store(:local, "waitlist", emma, is_heard: false)
  for button in ["Remove this book", "Remove the book", "Remove the book"] { tab.click(button) }
  expect tab.is_enabled("Undo")
  tab.click("Undo")
  expect tab.value("Book") == "Emma" and tab.is_disabled("Undo")
}

test "a saved list that can't be read gives way to the example" {
  tab = open_text(`{"terms":{"loan_days":0}}`)
  expect tab.count(css(".bar")) == 14
}

test "a list that an earlier version saved is read as it was" {
  stored = `{"title":"Emma","readers":[{"id":7,"name":"Pia"},{"id":2,"name":"Quinn"}],`
    + `"holdings":[{"id":7,"format":"print","due":"2027-03-05"},`
    + `{"id":2,"format":{"electronic":3}}],`
    + `"terms":{"loan_days":21,"lateness":3,"spread":4,"pickup_days":2},`
    + `"offers":{"currency":"usd","print_price":28.00,"delivery_days":10,"license_price":55.00,`
    + `"license_loans":26,"shortest_loan":7},"target":{"within":42}}`
  tab = open_text(stored)
  expect bars(tab) == ["1 Pia", "2 Quinn"]
  expect tab.texts(css(".answer h2")) == ["Quinn can expect a turn in 7 days."]
}

test "a saved list in which two readers or two copies share an id can't be read" {
  stored = each(
    `{"readers":[{"id":1},{"id":2},{"id":1}]}`,
    `{"holdings":[{"id":1,"format":"print"},{"id":1,"format":"print"}]}`,
  )
  tab = open_text(stored)
  expect tab.count(css(".bar")) == 14
}

test "the page still works when nothing can be saved" {
  tab = open_tab("/")
  tab.set_storage_full(true)
  tab.click("Remove Ben")
  expect tab.count(css(".bar")) == 13
  expect tab.has_text(css("#notices"), "save")
  tab.click("Undo")
  expect tab.count(css(".bar")) == 14
}

test "a plan for one book isn't carried over to the next" {
  tab = open_tab("/")
  tab.click("One more license")
  tab.click("Remove this book")
  expect tab.texts(css(".stepper span")) == ["+0 print", "+0 licenses", "21-day loans"]
}

test "an entry that changes nothing leaves nothing to undo" {
  tab = open_tab("/")
  enter(tab, "Name of the 2nd reader", "Ben ")
  expect tab.is_disabled("Undo")
}

test "the spare of a later version's books outlasts any change but a removal" {
  later = `{"stet_version":2,"books":[{"id":0,"list":{"shelf":"B2","title":"Emma"}}]}`
  tab = open_tab("/")
  tab.store(:local, "waitlist", later)
  for button in ["Add a book", "Undo", "Redo"] {
    tab.click(button)
    expect tab.stored(:local, "waitlist.replaced") == later
  }

  tab.click("Remove this book")
  expect tab.stored(:local, "waitlist.replaced") is none
}
