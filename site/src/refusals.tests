// A number that's refused changes nothing, and the page names the field and says what to change.
import test_tabs { BrowserTab, css, open_blank_tab, open_tab }
import ./steps { enter, number_fields }

with test_tabs

// Each of these pairs an entry with the advice that it should get.
const bad_prices: List<(Text, Text)> = [
  ("0.001", "at most two decimal places"),
  ("12.340", "at most two decimal places"),
  ("12.3400000001", "at most two decimal places"),
  ("-1", "greater than or equal to 0"),
  ("100000.01", "less than or equal to 100000"),
]

const bad_budgets: List<(Text, Text)> = [
  ("12.345", "a budget has at most two decimal places"),
  ("-1", "greater than or equal to 0"),
  ("1000000.01", "less than or equal to 1000000"),
]

const bad_counts: List<(Text, Text)> = [
  ("7.5", "nearest valid values are 7 and 8"),
  ("7.0", "other numbers have none"),
  ("1e1", "plain digits"),
  ("-1", "greater than or equal to"),
  ("10000", "less than or equal to"),
]

fn bad_entries(field: Str) -> List<(Text, Text)> {
  if field == "Budget" { return bad_budgets }
  if field.starts_with("Price") { bad_prices } else { bad_counts }
}

fn expect_refusal(tab: BrowserTab, field: Str, entry: Str, advice: Str) {
  before = tab.value(field)
  enter(tab, field, entry)
  expect tab.has_text(css("#notices"), "{field}: ")
  expect tab.has_text(css("#notices"), advice)
  tab.click("Book")
  expect tab.value(field) == before and tab.is_disabled("Undo")
}

test "every field for a number says what to change, for each kind of bad entry" {
  set_time_limit(120s)
  tab = open_tab("/")
  for (section, area, fields) in number_fields {
    tab.click(section)

    // A new field has to be listed in steps.tests.
    expect tab.count(css("{area} input[type=number]")) == fields.size
    for field in fields {
      for (entry, advice) in bad_entries(field) { expect_refusal(tab, field, entry, advice) }
    }
  }
}

test "a price is explained too in a browser whose language puts a point between thousands" {
  tab = open_blank_tab()
  tab.set_language("de")
  tab.visit("/")
  expect_refusal(tab, "Price of a copy", "12.345", "at most two decimal places")
}
