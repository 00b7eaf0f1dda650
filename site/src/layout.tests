// What has to hold of the page's layout, whatever the window and the list. These run in Chromium.
import test_tabs { BrowserTab, css }
import time { Date }
import ./samples { queue_of }
import ./steps { open_list }
import ./waitlist { Format, Holding, QueueSize, Target, Terms, Waitlist }

with test_tabs

// Every third copy is a license, whose row has one more field.
fn list_of(
  readers: QueueSize,
  copies: Size,
  terms: Terms = Terms {},
  target: Target = :within(42),
) -> Waitlist {
  holdings = List.filled_by(copies, id => {
    format: Format = if id % 3 == 2 { :electronic(2) } else { :print }
    Holding { id, format }
  })

  Waitlist(readers: queue_of(readers), holdings: holdings, terms: terms, target: target)
}

fn control_heights(tab: BrowserTab) -> List<F64> {
  tab.bounding_boxes(css(".entries :is([role=tablist], button, input, textarea)"))
    .map(box => box.height.round())
}

// This fails unless the mouse can get to the control's top and to its bottom.
fn point_at_both_edges(tab: BrowserTab, control: Str) {
  box = tab.bounding_box(control)
  for y in [2.0, box.height - 2.0] { tab.point_at(control, box.width / 2.0, y) }
}

// A window that's taller than any list shows what size each control is meant to be. 960 is the
// narrowest in which the entries are beside the results.
test "every tab, field and button of the entries is whole and within the mouse's reach" {
  set_time_limit(120s)
  (readers, copies, width) = each((0, 0, 960), (14, 4, 1366), (60, 30, 1920), (60, 30, 320))
  tab = open_list(list_of(readers, copies))
  for (section, last_control) in [
    ("Copies ({copies})", "Add a license"),
    ("Loans", "Time to pick up"),
    ("Queue ({readers})", "Names to add"),
  ] {
    tab.resize(width, 5000)
    tab.click(section)
    whole = control_heights(tab)
    for height in [1080, 650, 200] {
      tab.resize(width, height)
      expect control_heights(tab) == whole
      point_at_both_edges(tab, last_control)
      for at in 1..=3 { point_at_both_edges(tab, css("[role=tab]:nth-child({at})")) }
      expect not tab.overflows_horizontally(css(".entries, [role=tablist]"))
    }
  }
}

test "a license's two fields are side by side, and level" {
  tab = open_list(list_of(1, 3))
  tab.click("Copies (3)")
  (due, left) = (tab.bounding_box("License 1: due back"), tab.bounding_box("License 1: loans left"))
  expect due.y == left.y and due.x + due.width < left.x
}

// The least room between one of these elements and the next, in pixels across.
fn least_gap(tab: BrowserTab, target: Str) -> F64 {
  boxes = tab.bounding_boxes(target)
  var least = 1000.0
  for at in 1..boxes.size {
    least = min(least, boxes[at].x - boxes[at - 1].x - boxes[at - 1].width)
  }

  least
}

// Between them, these have each length of amount, of loan and of wait on their bars.
fn lists_with_long_labels() -> List<Waitlist> {
  slowest = Terms { loan_days: 365, lateness: 365, pickup_days: 365 }
  far_off = Holding { id: 0, format: :print, due: Date.of(9999, 12, 31) }
  [
    list_of(26, 2),
    list_of(86, 2),
    list_of(250, 1),
    list_of(4, 2, terms: Terms { loan_days: 365 }, target: :within(300)),
    list_of(30, 1, terms: slowest),
    list_of(120, 1, terms: slowest, target: :within(9999)),
    list_of(3, 0),
    Waitlist(readers: queue_of(3), holdings: [far_off]),
  ]
}

// The cards are at their narrowest in a window of 784, where three first fit side by side. A wait's
// box includes its padding.
test "no number on a card's bars runs into the next" {
  set_time_limit(120s)
  tab = open_list(lists_with_long_labels()[each(0..8)])
  for width in [320, 568, 784, 1280] {
    tab.resize(width, 800)
    for card in [".print_copies", ".licenses", ".shorter_loans"] {
      expect least_gap(tab, css("{card} .rung .steps")) >= 6.0
      expect least_gap(tab, css("{card} .rung .wait")) >= 0.0
    }
  }
}

// With three copies the last reader misses the target, with none they get no turn, and with twelve
// they meet it. Each of those has its own sentences.
test "a name or a title of any length stays inside its part of the page" {
  set_time_limit(120s)
  word = "W".repeat(200)
  var list = list_of(11, each(0, 3, 12))
  list.title = word
  list.add_readers([word])
  tab = open_list(list)
  tab.click("One more license")
  for width in [320, 784, 1280] {
    tab.resize(width, 800)
    for part in [
      "html", ".answer", ".entries", "#timeline", ".standing", ".everyone", ".book-bar",
      ".all-books",
    ] {
      expect not tab.overflows_horizontally(css(part))
    }
  }
}

test "every column of the table of books is in sight, with long titles and large sums" {
  set_time_limit(120s)
  var list = list_of(500, 0)
  list.title = "W".repeat(60)
  list.offers.print_price = 99_999.99
  list.offers.license_price = 99_999.99
  tab = open_list(list)
  for width in [320, 660, 960, 1280] {
    tab.resize(width, 800)
    panel = tab.bounding_box(css(".all-books"))
    cells = tab.bounding_boxes(css(".all-books :is(td, dd)"))
    expect cells.size == 8 + 3 and cells.all(cell => cell.x + cell.width <= panel.x + panel.width)
    expect not tab.overflows_horizontally(css(".buy"))
  }
}
