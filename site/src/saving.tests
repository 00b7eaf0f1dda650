import test_tabs { css, open_tab, wait }

with test_tabs

test "the list outlasts a reload, and its due dates stay where they were" {
  tab = open_tab("/")
  expect tab.is_visible("Example list")
  tab.click("Remove Ben")
  expect not tab.is_visible("Example list")
  wait(48h)
  tab.reload()
  expect tab.texts(css(".answer h2")) == ["Nadia can expect a turn in 88 days."]
}

test "the page still works when nothing can be saved" {
  tab = open_tab("/")
  tab.set_storage_full(true)
  tab.click("Remove Ben")
  expect tab.count(css(".bar")) == 13
  expect tab.has_text(css("#notices"), "save")
  tab.click("Undo")
  expect tab.count(css(".bar")) == 14
}

test "the spare of a later version's books outlasts any change but a removal" {
  later = `{"stet_version":2,"books":[{"id":0,"list":{"shelf":"B2","title":"Emma"}}]}`
  tab = open_tab("/")
  tab.store(:local, "waitlist", later)
  for button in ["Add a book", "Undo", "Redo"] {
    tab.click(button)
    expect tab.stored(:local, "waitlist.replaced") == later
  }

  tab.click("Remove this book")
  expect tab.stored(:local, "waitlist.replaced") is none
}
