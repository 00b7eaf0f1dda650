// A test's clock starts on March 1, 2027. On the typical outlook, the example's print copies come
// free on days 5, 12 and 20, and then every 26 days. Its license is free on days 7 and 28.
import test_tabs { css, open_tab, wait }
import ./steps { enter, waits }

with test_tabs

test "the page opens on the last reader of the example" {
  tab = open_tab("/")
  expect tab.texts(css(".answer .eyebrow")) == ["14th in line for The Left Hand of Darkness"]
  expect tab.texts(css(".answer h2")) == ["Nadia can expect a turn in 98 days."]
  expect tab.texts(css(".stamp .date")) == ["May 22, 2027", "Jun 7, 2027", "Jun 23, 2027"]
  expect waits(tab) == ["in 82 days", "in 98 days", "in 114 days"]
}

test "the slider reaches every place, and one more for a reader who joins today" {
  tab = open_tab("/")
  tab.type("Place in line", "0")
  expect tab.texts(css(".answer h2")) == ["Amara can expect a turn in 5 days."]
  expect waits(tab) == ["tomorrow", "in 5 days", "in 7 days"]
  tab.type("Place in line", "14")
  expect tab.texts(css(".answer h2")) == ["A new reader can expect a turn in 109 days."]
}

test "a page that's left open overnight counts from the new day" {
  tab = open_tab("/")
  wait(24h)
  expect tab.texts(css(".answer h2")) == ["Nadia can expect a turn in 97 days."]
  expect tab.texts(css(".stamp.typical .date")) == ["Jun 7, 2027"]
}

test "the note gives the reader's real dates, and not those of a plan" {
  tab = open_tab("/")
  tab.click("One more license")
  tab.click("Copy a note for this reader")
  expect tab.copied()
    == "As of Mar 1, 2027, you're 14th in line for “The Left Hand of Darkness”. "
      + "We expect a copy to be ready around Jun 7, 2027. Depending on when others return it, "
      + "that could be any time from May 22, 2027 to Jun 23, 2027."
  expect tab.is_visible("The note is copied, ready to paste into a message.")
}

test "the note gives no date without a copy, and no range for one that's on the shelf" {
  tab = open_tab("/")
  opening = "As of Mar 1, 2027, you'd be 1st in line for this book."
  tab.click("Remove this book")
  tab.click("Copy a note for this reader")
  expect tab.copied() == "{opening} We can't give you a date until the library has another copy."
  tab.click("Copies (0)")
  tab.click("Add a print copy")
  tab.click("Copy a note for this reader")
  expect tab.copied() == "{opening} We expect a copy to be ready around Mar 1, 2027."
}

test "the page fits a phone, with each section open" {
  tab = open_tab("/")
  tab.resize(360, 740)
  tab.click("One more license")
  for section in ["Copies (4)", "Loans", "Queue (14)"] {
    tab.click(section)
    expect not tab.overflows_horizontally(css("html"))
  }
}

test "the longest queue is answered too" {
  set_time_limit(120s)
  tab = open_tab("/")
  enter(tab, "Readers waiting", "500")

  // The license serves two readers, so the last has the 166th turn of Print 3.
  expect tab.texts(css(".answer h2")) == ["Reader 500 can expect a turn in 4,310 days."]
  expect tab.count(css(".bar")) == 500
  expect tab.texts(css(".option .amount")) == ["247 more copies", "165 more licenses", "Not enough"]
  for place in [100, 200, 300, 400, 450] { tab.type("Place in line", "{place}") }
  expect tab.texts(css(".bar[aria-pressed=true]")) == ["451 Reader 451"]
}

test "nothing that a person does at random breaks the page" {
  set_time_limit(120s)
  open_tab("/").run_random_steps(60)
}

test "a reader who goes by an e-mail address doesn't make the page too wide for a phone" {
  tab = open_tab("/")
  tab.resize(320, 700)
  enter(tab, "Name of the 14th reader", "nadia.wojciechowska.vanderberg@students.example.edu")
  expect not tab.overflows_horizontally(css("html"))
}
