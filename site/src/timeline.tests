// The top of app.tests says when the example's copies come free.
import test_tabs { BrowserTab, css, open_tab, role, wait }
import ./steps { enter }

with test_tabs

test "the chart has a lane for each copy, and a bar for each reader" {
  tab = open_tab("/")
  expect tab.texts(css(".lane-name b")) == ["Print 1", "Print 2", "Print 3", "License 1"]
  expect tab.count(css(".bar")) == 14
  expect tab.texts(css(".bar.license")) == ["2 Ben", "5 Elena"]
  expect tab.is_visible("Farid has Print 1 from Apr 1, 2027 to Apr 27, 2027")
  expect tab.texts(css(".expired")) == ["Expired"]
}

test "clicking a bar asks about that reader" {
  tab = open_tab("/")
  tab.click(css(".bar", text: "7 Grace"))
  expect tab.texts(css(".answer h2")) == ["Grace can expect a turn in 38 days."]
  expect tab.texts(css(".bar[aria-pressed=true]")) == ["7 Grace"]
}

test "the outlook redraws the chart, and leaves the answer as it was" {
  tab = open_tab("/")
  tab.click(css(".segmented button", text: "Late"))
  expect tab.is_visible("Nadia has Print 3 from Jun 23, 2027 to Jul 23, 2027")
  expect tab.texts(css(".answer h2")) == ["Nadia can expect a turn in 98 days."]
}

test "someone who joins today is drawn only while they're chosen" {
  tab = open_tab("/")
  tab.type("Place in line", "14")
  expect tab.texts(css(".bar[aria-pressed=true]")) == ["15 A new reader"]
  tab.type("Place in line", "3")
  expect tab.count(css(".bar")) == 14
}

test "bars, months, the target and the shaded range are drawn to one scale" {
  tab = open_tab("/")
  tab.resize(1440, 900)
  wait(1s)
  left = tab.bounding_box(css(".field")).x
  day = (tab.bounding_box(css(".tick", text: "Jun")).x - left) / 92.0
  bar = tab.bounding_box(css(".bar", text: "14 Nadia"))
  range = tab.bounding_box(css(".field .range"))
  expect ((bar.x - left) / day).round() == 98.0 and ((bar.width - 4.0) / day).round() == 26.0
  expect ((range.x - left) / day).round() == 82.0 and (range.width / day).round() == 32.0

  expect ((tab.bounding_box(css(".deadline")).x - left) / day).round() == 42.0

  lane = tab.bounding_box(css(".lane-name", text: "Print 3"))
  expect lane.y < bar.y and bar.y + bar.height < lane.y + lane.height
}

// The first and last days that a part of the chart covers, going by where June 1, day 92, is drawn.
// An arrow's tip reaches a few pixels into the next loan, and isn't counted.
fn days_covered(tab: BrowserTab, part: Str, tip: F64 = 0.0) -> (F64, F64) {
  left = tab.bounding_box(css(".field")).x
  day = (tab.bounding_box(css(".tick", text: "Jun")).x - left) / 92.0
  box = tab.bounding_box(css(part))
  (((box.x - left) / day).round(), ((box.x + box.width - tip - left) / day).round())
}

test "a bar's parts, the present loans and a license's end are where their dates are" {
  tab = open_tab("/")
  tab.resize(1920, 1080)
  wait(1s)
  expect days_covered(tab, ".bar[aria-pressed=true] .pickup") == (98.0, 100.0)
  expect days_covered(tab, ".bar[aria-pressed=true] .overdue") == (121.0, 124.0)
  expect days_covered(tab, ".track:has(.expired) .busy", tip: 4.0) == (0.0, 7.0)
  expect days_covered(tab, ".expired").0 == 49.0
}

// A new license serves four readers by then, so Nadia has the eighth print loan: day 52, 64 or 76.
// On the early outlook she waits for day 60, when the license serves its fourth.
test "the shaded range follows the plan that's being tried" {
  tab = open_tab("/")
  tab.resize(1920, 1080)
  tab.click("One more license")
  wait(1s)
  expect days_covered(tab, ".field .range") == (60.0, 76.0)
}

test "the keyboard can find out which copy a reader gets, and when a copy is expected back" {
  tab = open_tab("/")
  tab.type("Place in line", "6")
  expect tab.screen().contains("Grace has Print 2 from Apr 8, 2027 to May 4, 2027.")
  tab.focus("Chart of loans")
  tab.press("tab")
  wait(1s)
  expect tab.texts(role(:tooltip)) == ["Expected back Mar 6, 2027"]
}

test "all that the chart's tooltips say can be seen by using only the keyboard" {
  set_time_limit(120s)
  tab = open_tab("/")
  for _ in 0..each(0, 2) { tab.click("One more print copy") }

  // The slider goes through the readers, and Tab goes through the chart.
  var seen = ""
  for place in 0..14 {
    tab.type("Place in line", "{place}")
    seen.add(tab.texts(css("#timeline p")).join(" "))
  }

  tab.focus("Chart of loans")
  for _ in 0..8 {
    tab.press("tab")
    wait(1s)
    seen.add(tab.texts(role(:tooltip)).join(" "))
  }

  lanes = tab.count(css(".track"))
  parts = List.filled_by(lanes, at => ":nth-child({at + 1} of .track) [data-tip]")
    + List.filled_by(14, at => ":nth-child({at + 1} of .bar)")

  // Any new part that has a tooltip has to be listed above.
  expect tab.count(css("#timeline [data-tip]")) == parts.size
  for part in parts {
    tip = tab.attribute(css(part), "data-tip") else panic("each of these has a tooltip")
    expect seen.contains(tip)
  }
}

fn open_long_queue() -> BrowserTab {
  tab = open_tab("/")
  tab.resize(1280, 800)
  enter(tab, "Readers waiting", "200")
  wait(1s)
  tab
}

fn is_chosen_bar_in_sight(tab: BrowserTab) -> Bool {
  (names, plot) = (tab.bounding_box(css(".names")), tab.bounding_box(css(".plot")))
  bar = tab.bounding_box(css(".bar[aria-pressed=true]"))
  bar.overlaps(plot) and bar.x + bar.width > names.x + names.width
}

test "the chart follows the chosen bar, even after it has been clicked again" {
  set_time_limit(120s)
  tab = open_long_queue()
  tab.click(css(".bar[aria-pressed=true]"))
  tab.click("One more print copy")
  wait(1s)
  expect is_chosen_bar_in_sight(tab)
}

// Each of these but the first moves the chosen bar.
type Nudge = click_it | choose_another | other_outlook | more_copies | shorter_loans | slower_pickup

test "the chosen bar is in sight after any two changes" {
  set_time_limit(120s)
  nudges = Nudge.all
  first = nudges[each(0..nudges.size)]
  tab = open_long_queue()
  tab.click("Loans")
  for at, second in nudges {
    for nudge in [first, second] {
      match nudge {
        :click_it => tab.click(css(".bar[aria-pressed=true]"))
        :choose_another => tab.type("Place in line", "{190 - 20 * at}")
        :other_outlook =>
          tab.click(css(".segmented button", text: if at % 2 == 0 { "Late" } else { "Early" }))
        :more_copies => tab.click("One more print copy")
        :shorter_loans => tab.click("Loans a day shorter")
        :slower_pickup => { enter(tab, "Time to pick up", "{10 * (at + 1)}") }
      }

      wait(1s)
      expect is_chosen_bar_in_sight(tab)
    }
  }
}

// Pointing at a spot fails if something else is drawn over it.
test "the target's line passes behind the words on the chart" {
  (days, part) = each(
    ("42", css(".bar", text: "6 Farid")),
    ("42", css(".bar", text: "5 Elena")),
    ("10", css(":nth-child(3 of .track) .busy")),
    ("58", css(".expired")),
  )
  tab = open_tab("/")
  tab.resize(1366, 900)
  enter(tab, "Target in days", days)
  wait(1s)
  (line, box) = (tab.bounding_box(css(".deadline")), tab.bounding_box(part))
  expect box.x < line.x < box.x + box.width
  tab.point_at(part, line.x + 1.0 - box.x, box.height / 2.0)
}
