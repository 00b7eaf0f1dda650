// The tops of app.tests and comparison.tests say when the example's copies come free.
import test_tabs { css, open_tab }
import ./steps { enter, open_copies }

with test_tabs

test "a card's answer can be seen on the chart, and put away again" {
  tab = open_tab("/")
  tab.click("Show on the chart: 3 more licenses")
  expect tab.texts(css(".lane-name b"))[4..] == ["License 2", "License 3", "License 4"]
  expect tab.is_visible("Nadia has License 2 from Apr 12, 2027 to May 3, 2027")
  expect tab.texts(css(".what-if .result")) == ["Nadia: Apr 12, 2027, 56 days sooner, for $165."]
  expect tab.is_visible("Meets the target")

  // One card's plan takes the place of another's.
  tab.click("Show on the chart: 4 more copies")
  expect tab.texts(css(".stepper span")) == ["+4 print", "+0 licenses", "21-day loans"]
  tab.click("Reset")
  expect tab.count(css(".lane-name")) == 4
}

// With 20-day loans the copies are free on days 0, 5, 7, 10, 12, 20, 20, 27, 30, 35, 37, 40,
// 45, 55.
test "changes can be mixed, and their prices add up" {
  tab = open_tab("/")
  for button in ["One more print copy", "One more license", "Loans a day shorter"] {
    tab.click(button)
  }

  expect tab.texts(css(".what-if .result")) == ["Nadia: Apr 25, 2027, 43 days sooner, for $83."]
  expect tab.is_visible("Misses the target")
}

test "trying a change leaves the real answer and the saved list alone" {
  tab = open_tab("/")
  tab.click("One more license")
  expect tab.texts(css(".answer h2")) == ["Nadia can expect a turn in 98 days."]
  expect tab.is_disabled("Undo")
  tab.reload()
  expect tab.count(css(".lane-name")) == 4
}

test "a change that's no help to the chosen reader says so" {
  tab = open_tab("/")
  tab.type("Place in line", "0")
  tab.click("Loans a day shorter")
  expect tab.texts(css(".what-if .result")) == ["Amara: Mar 6, 2027, no sooner."]
}

test "loans stop at the shortest that's allowed, even if that's raised afterward" {
  tab = open_tab("/")
  expect tab.is_disabled("Loans a day longer") and tab.is_disabled("One license fewer")
  for _ in 0..14 { tab.click("Loans a day shorter") }
  expect tab.is_visible("7-day loans") and tab.is_disabled("Loans a day shorter")
  enter(tab, "No shorter than", "14")
  expect tab.texts(css(".stepper span"))[2] == "14-day loans"
  tab.click("Loans a day longer")
  expect tab.texts(css(".stepper span"))[2] == "15-day loans"
}

test "a change that leaves the reader without a turn says so, and misses the target" {
  tab = open_copies()
  for name in ["Print 3", "Print 2", "Print 1"] { tab.click("Remove {name}") }
  tab.click("Loans a day shorter")
  expect tab.texts(css(".what-if .result")) == ["Nadia: still no turn."]
  expect tab.is_visible("Misses the target")
}

test "a card's plan is for the chosen reader, and a book's is for the last in line" {
  tab = open_tab("/")
  tab.click(css(".bar", text: "8 Hugo"))
  expect tab.texts(css(".option .amount")) == ["1 more copy", "1 more license", "17-day loans"]
  tab.click("Show on the chart: 1 more copy")
  expect tab.texts(css(".what-if .result")) == ["Hugo: Apr 6, 2027, 10 days sooner, for $28."]
  tab.click("Show on the chart: The Left Hand of Darkness")
  expect tab.texts(css(".what-if .result")) == ["Nadia: Apr 12, 2027, 56 days sooner, for $111."]
}
