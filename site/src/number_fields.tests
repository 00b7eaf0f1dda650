// What holds of every field for a number. One that's refused changes nothing, and the page names
// the field and says what to change.
import random
import test_tabs { BrowserTab, css, open_blank_tab, open_tab }
import ./steps { enter, notices, open_section, press_each, saved_text, type_and_leave, waits }

with test_tabs

const beside_the_results: List<Text> = [
  "Target in days", "Price of a copy", "Delivery takes",
  "Price of a license", "Expires after", "No shorter than", "Budget",
]

// Every field for a number on the example, after the section to open and the area that it's in.
const number_fields: List<(Text, Text, List<Text>)> = [
  ("Queue (14)", ".entries", ["Readers waiting"]),
  ("Copies (4)", ".entries", ["License 1: loans left"]),
  ("Loans", ".entries", ["Loan length", "Typical lateness", "Give or take", "Time to pick up"]),
  ("Loans", ".details", beside_the_results),
]

// Each of these pairs an entry with the advice that it should get.
const bad_prices: List<(Text, Text)> = [
  ("0.001", "at most two decimal places"),
  ("12.340", "at most two decimal places"),
  ("12.3400000001", "at most two decimal places"),
  ("-1", "greater than or equal to 0"),
  ("100000.01", "less than or equal to 100000"),
]

const bad_budgets: List<(Text, Text)> = [
  ("12.345", "a budget has at most two decimal places"),
  ("-1", "greater than or equal to 0"),
  ("1000000.01", "less than or equal to 1000000"),
]

const bad_counts: List<(Text, Text)> = [
  ("7.5", "nearest valid values are 7 and 8"),
  ("7.0", "other numbers have none"),
  ("1e1", "plain digits"),
  ("-1", "greater than or equal to"),
  ("10000", "less than or equal to"),
]

fn bad_entries(field: Str) -> List<(Text, Text)> {
  if field == "Budget" { return bad_budgets }
  if field.starts_with("Price") { bad_prices } else { bad_counts }
}

fn expect_refusal(tab: BrowserTab, field: Str, entry: Str, advice: Str) {
  before = tab.value(field)
  enter(tab, field, entry)
  expect tab.has_text(css("#notices"), "{field}: ")
  expect tab.has_text(css("#notices"), advice)
  tab.click("Book")
  expect tab.value(field) == before and tab.is_disabled("Undo")
}

test "every field for a number says what to change, for each kind of bad entry" {
  set_time_limit(120s)
  tab = open_tab("/")
  for (section, area, fields) in number_fields {
    tab.click(section)

    // A new field has to be listed in `number_fields`.
    expect tab.count(css("{area} input[type=number]")) == fields.size
    for field in fields {
      for (entry, advice) in bad_entries(field) { expect_refusal(tab, field, entry, advice) }
    }
  }
}

test "a price is explained too in a browser whose language puts a point between thousands" {
  tab = open_blank_tab()
  tab.set_language("de")
  tab.visit("/")
  expect_refusal(tab, "Price of a copy", "12.345", "at most two decimal places")
}

test "a loan of no days is refused, with the reason" {
  tab = open_section("Loans")
  type_and_leave(tab, "Loan length", "0")
  expect tab.has_text(css("#notices"), "Loan length: Value must be greater than or equal to 1.")
  expect tab.value("Loan length") == "21" and waits(tab)[1] == "in 98 days"
}

test "a price with a third decimal place is refused, and the page says what would do" {
  (field, card, old_cost, new_cost) = each(
    ("Price of a copy", ".print_copies", "$112", "$49.40"),
    ("Price of a license", ".licenses", "$165", "$37.05"),
  )
  tab = open_tab("/")
  enter(tab, field, "12.345")
  expect tab.has_text(css("#notices"), "at most two decimal places")
  expect tab.texts(css("{card} .price"))[0].cut(' ').0 == old_cost
  enter(tab, field, "12.35")
  expect tab.texts(css("{card} .price")) == ["{new_cost} Cheaper to buy"]
  expect not tab.has_text(css("body"), "at most two decimal places")
}

// A number's field leaves out a key that it doesn't know, so its text can read as a number that
// nobody typed. Such an entry is refused too, which the rest of these try in Chromium.

// What may come before an entry: no edit, a step by an arrow, or an entry that's refused.
pub const leads: List<Text> = ["end", "down", "up", "ctrl+a 1 , 9 enter"]
pub const strays: List<Text> = ["space", ",", "x"]

// The page opens on the queue, whose label has the count in it.
fn reopen(tab: BrowserTab, section: Str) {
  tab.reload()
  if not section.starts_with("Queue") { tab.click(section) }
}

// Enters 12, with a stray key in the middle or without.
pub fn try_twelve(tab: BrowserTab, section: Str, field: Str, lead: Str, stray: Str?, ending: Str) {
  tab.store(:local, "waitlist", none)
  reopen(tab, section)
  tab.focus(field)
  press_each(tab, lead)
  before = saved_text(tab)
  press_each(tab, if stray is some(key) { "ctrl+a 1 {key} 2" } else { "ctrl+a 1 2" })
  expect saved_text(tab) == before
  tab.press(ending)
  expect notices(tab).size == if stray is none { 0 } else { 1 }
  expect (saved_text(tab) == before) == (stray is not none)

  // Once it's left, the field shows what's saved.
  tab.click("Book")
  shown = tab.value(field).to_float()
  expect (shown == 12.0) == (stray is none)
  reopen(tab, section)
  expect tab.value(field).to_float() == shown
}

test "a number in any other field is saved if it's accepted and only then" {
  set_time_limit(120s)
  (section, _, fields) = number_fields[each(1..number_fields.size)]
  tab = open_tab("/")
  var rng = random.new(fields.size)
  for field in fields {
    (lead, ending) = (leads[rng.below(leads.size)], if rng.below(2) == 0 { "enter" } else { "tab" })
    try_twelve(tab, section, field, lead, none, ending)
    try_twelve(tab, section, field, lead, strays[rng.below(strays.size)], ending)
  }
}
