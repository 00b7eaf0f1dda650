// The top of app.tests says when the example's copies come free. By day 42 they serve 7 of its 14
// readers. A new print copy is free on days 10 and 36, and a new license on days 0, 21 and 42.
import test_tabs { BrowserTab, css, open_tab, wait }
import ./steps { enter }

with test_tabs

fn amounts(tab: BrowserTab) -> List<Text> { tab.texts(css(".option .amount")) }

test "each card says how much it takes, what that costs and when the turn would come" {
  tab = open_tab("/")
  expect tab.has_text(
    css(".standing"),
    "Nadia misses the target by 56 days on the typical outlook.",
  )
  expect amounts(tab) == ["4 more copies", "3 more licenses", "Not enough"]
  expect tab.texts(css(".option .price")) == ["$112 Cheaper to buy", "$165"]
  expect tab.texts(css(".option .outcome")) == [
    "Apr 6, 2027, 62 days sooner",
    "Apr 12, 2027, 56 days sooner",
    "Even 7-day loans leave a wait of 53 days.",
  ]
}

test "the bars show the wait at each amount, and mark the least that's enough" {
  tab = open_tab("/")
  expect tab.texts(css(".print_copies .rung .steps")) == ["+0", "+1", "+2", "+3", "+4", "+5"]
  expect tab.texts(css(".print_copies .rung .wait")) == ["98", "72", "62", "46", "36", "36"]
  expect tab.texts(css(".shorter_loans .rung .steps")) == ["21", "18", "15", "12", "9", "7"]
  expect tab.texts(css(".rung.needed .steps")) == ["+4", "+3"]
  expect tab.texts(css(".print_copies .rung.meets .steps")) == ["+4", "+5"]
}

// By day 60, 9-day loans serve 13 readers, and 8-day loans serve 15.
test "a looser target brings shorter loans within reach" {
  tab = open_tab("/")
  enter(tab, "Target in days", "60")
  expect tab.value("Target date") == "2027-04-30"
  expect amounts(tab) == ["3 more copies", "2 more licenses", "8-day loans"]
  enter(tab, "No shorter than", "14")
  expect amounts(tab)[2] == "Not enough"
}

test "a target date draws nearer, and a number of days doesn't" {
  tab = open_tab("/")
  wait(24h)
  expect tab.value("Target in days") == "42"
  enter(tab, "Target date", "2027-03-22")
  expect tab.value("Target in days") == "20"
  wait(24h)
  expect tab.value("Target in days") == "19" and tab.value("Target date") == "2027-03-22"
}

test "the comparison follows the chosen reader and the outlook" {
  tab = open_tab("/")
  tab.type("Place in line", "6")
  expect tab.has_text(css(".standing"), "Grace already meets the target")
  expect amounts(tab) == ["Not needed", "Not needed", "Not needed"]
  tab.click(css(".segmented button", text: "Late"))
  expect amounts(tab) == ["1 more copy", "1 more license", "17-day loans"]
}

test "prices, delivery and a license's loans change the answer" {
  tab = open_tab("/")
  enter(tab, "Price of a copy", "41.30")
  tab.type("Prices are in", "GBP")
  expect tab.texts(css(".option .price")) == ["£165.20", "£165 Cheaper to buy"]
  enter(tab, "Price of a license", "10")
  enter(tab, "Expires after", "1")
  enter(tab, "Delivery takes", "43")
  expect amounts(tab)[..2] == ["Not enough", "7 more licenses"]
  expect tab.texts(css(".option .price")) == ["£70"]
  expect tab.is_visible("New copies take 43 days to arrive.")
}

test "a date that has passed is pointed out, and a blank target is ignored" {
  tab = open_tab("/")
  enter(tab, "Target in days", "")
  expect tab.value("Target in days") == "42"
  enter(tab, "Target date", "2027-02-28")
  expect tab.is_visible("That date has passed. Choose today or a later one.")
  expect amounts(tab) == ["Not enough", "Not enough", "Not enough"]
}

test "a library with no copies is told what to buy" {
  tab = open_tab("/")
  tab.click("Remove this book")
  enter(tab, "Readers waiting", "3")
  expect amounts(tab) == ["2 more copies", "1 more license", "Not enough"]
  expect tab.texts(css(".licenses .outcome")) == ["Apr 12, 2027, instead of never"]
  expect tab.texts(css(".licenses .rung .wait")) == ["never", "42", "21", "0", "0"]
}

test "a turn on the very day of the target meets it" {
  tab = open_tab("/")
  enter(tab, "Target in days", "98")
  expect tab.has_text(css(".standing"), "Nadia already meets the target")
}

test "the bars and the target's line are drawn to one scale" {
  tab = open_tab("/")
  tab.resize(1440, 900)
  longest = tab.bounding_box(css(".licenses .rung:first-child"))
  (floor, day) = (longest.y + longest.height, longest.height / 98.0)
  line = tab.bounding_box(css(".print_copies .line"))
  expect ((floor - line.y - line.height) / day).round() == 42.0
  expect (tab.bounding_box(css(".print_copies .rung.needed")).height / day).round() == 36.0
}

test "the amounts under the bars stand apart for the longest queue" {
  set_time_limit(120s)
  tab = open_tab("/")
  tab.resize(1280, 800)
  enter(tab, "Readers waiting", "500")
  expect amounts(tab)[..2] == ["247 more copies", "165 more licenses"]
  for (card, needed) in [(".print_copies", "+247"), (".licenses", "+165")] {
    labels = css("{card} .rung .steps")
    expect tab.texts(labels)[0] == "+0" and tab.texts(labels).has(needed)
    boxes = tab.bounding_boxes(labels)
    for at in 1..boxes.size {
      expect boxes[at].x - boxes[at - 1].x - boxes[at - 1].width >= 6.0
    }
  }
}

test "a card that isn't enough gives the reason" {
  tab = open_tab("/")
  enter(tab, "No shorter than", each("21", "30"))
  expect tab.texts(css(".shorter_loans .outcome")) == ["Loans are already as short as you allow."]
  enter(tab, "No shorter than", "7")
  tab.click("Copies (4)")
  for name in ["Print 3", "Print 2", "Print 1"] { tab.click("Remove {name}") }
  expect tab.texts(css(".shorter_loans .outcome"))
    == ["There aren't enough loans left, however short they are."]
  enter(tab, "Target date", "2027-02-28")
  expect tab.count(css(".outcome", text: "Nothing can meet a date that has passed.")) == 3
}

test "neither purchase is called cheaper when they cost the same" {
  tab = open_tab("/")
  enter(tab, "Price of a copy", "41.25")
  expect tab.texts(css(".option .price")) == ["$165", "$165"]
}
