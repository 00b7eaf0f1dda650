// Saved text that can't be read is announced, and stays on the device until it's discarded.
import test_tabs { BrowserTab, css, open_blank_tab, open_tab }

with test_tabs

const cut_short = `{"title":"Dune","readers":[`

fn open_with(text: Str) -> BrowserTab {
  tab = open_blank_tab()
  tab.store(:local, "waitlist", text)
  tab.visit("/")
  tab
}

fn notices(tab: BrowserTab) -> Int { tab.count(css(".unread .alert")) }

fn stored_texts(tab: BrowserTab) -> List<Text> {
  tab.stored_keys(:local).filter_map(key => tab.stored(:local, key))
}

test "a saved list that can't be read has a notice, through edits and reloads, until it's discarded" {
  tab = open_with(cut_short)
  expect tab.is_visible("Example list") and tab.is_visible("Queue (14)")
  expect notices(tab) == 1 and tab.has_text(css(".unread"), "The saved list couldn't be read.")
  tab.type("Names to add", "Pia")
  tab.press("enter")
  tab.reload()
  tab.click("Download the text")
  expect notices(tab) == 1 and tab.downloads().map(file => file.text()) == [cut_short]
  tab.click("Discard the text")
  tab.reload()
  expect notices(tab) == 0 and tab.is_visible("Queue (15)")
  expect not stored_texts(tab).any(text => text.contains("Dune"))
}

test "a first visit has no notice, and nor has a list that was saved" {
  tab = open_tab("/")
  expect notices(tab) == 0
  tab.click("Remove Ben")
  tab.reload()
  expect notices(tab) == 0
}
