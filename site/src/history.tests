// A tab undoes and redoes its own changes, back to the last one from elsewhere and no further,
// whether or not it has heard of that one.
import json
import test_tabs { BrowserTab, open_blank_tab }
import ./library { Library }
import ./waitlist { Waitlist }

with test_tabs

type Step = retitle | undo | redo | save_elsewhere(is_heard: Bool)
type Steps = List<Step> where it.size <= 10

fn saved_title(tab: BrowserTab) -> Text {
  text = tab.stored(:local, "waitlist") else panic("the test saves a list first")
  json.decode_saved<Library>(text).books[0].list.title
}

test "Undo and Redo move through this tab's changes, and never erase another's" (steps: Steps) {
  tab = open_blank_tab()
  tab.store(:local, "waitlist", json.encode(Library(Waitlist())))
  tab.visit("/")
  var title = "", earlier = List<Text>(), later = List<Text>()
  for at, step in steps {
    match step {
      :retitle => {
        earlier.push(replace(edit title, "Here {at}"))
        later.clear()
        tab.type("Book", title)
        tab.press("enter")
      }
      :undo => {
        if earlier.pop() is some(version) { later.push(replace(edit title, version)) }
        if tab.is_enabled("Undo") { tab.click("Undo") }
      }
      :redo => {
        if later.pop() is some(version) { earlier.push(replace(edit title, version)) }
        if tab.is_enabled("Redo") { tab.click("Redo") }
      }
      :save_elsewhere(is_heard) => {
        title = "Elsewhere {at}"
        earlier.clear()
        later.clear()
        tab.store(
          :local,
          "waitlist",
          json.encode(Library(Waitlist(title: title))),
          is_heard: is_heard,
        )
      }
    }

    expect saved_title(tab) == title
  }
}
