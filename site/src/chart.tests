import ./samples { license, print_copy, queue_of, today }
import ./waitlist { Holding, Terms, Waitlist }

fn chart_of(holdings: List<Holding>, readers: Size, plan: Plan = Plan {}) -> Chart {
  list = Waitlist(readers: queue_of(readers), holdings: holdings)
  lay_out(Situation { list, today, outlook: :typical }, plan, readers)
}

test "a print loan has days on the hold shelf and overdue, and an electronic one has neither" {
  expect chart_of([print_copy(5), license(9, 4)], 2).bars == [
    Bar { place: 0, lane: 0, from: 8, to: 34, pickup_days: 2, late_days: 3 },
    Bar { place: 1, lane: 1, from: 9, to: 30, pickup_days: 0, late_days: 0 },
  ]
}

test "new copies are numbered after the library's own" {
  lanes =
    chart_of([license(1, 1), print_copy(5)], 1, plan: Plan { print_copies: 1, licenses: 1 }).lanes
  expect lanes.map(lane => lane.name) == ["License 1", "Print 1", "Print 2", "License 2"]
  expect lanes.map(lane => lane.is_new) == [false, false, true, true]
}

test "a license is only marked as expired if the queue uses it up" {
  expect chart_of([license(3, 2)], 1).lanes[0].expires_on is none
  expect chart_of([license(3, 2)], 2).lanes[0].expires_on == 45
  expect chart_of([license(3, 0)], 2).lanes[0].expires_on == 3
}

test "a loan fits even if it ends later on the early outlook, by falling to a slower copy" {
  terms = Terms { loan_days: 1, lateness: 0, spread: 1, pickup_days: 60 }
  list = Waitlist(readers: queue_of(2), holdings: [license(0, 2), print_copy(0)], terms: terms)
  chart = lay_out(Situation { list, today, outlook: :early }, Plan {}, 2)
  expect chart.bars[1].to == 61 and chart.span >= 61
}

fn tick_days(span: Int) -> List<Int> {
  Chart { lanes: [], bars: [], span, least_width: 640 }.ticks(today).map(tick => tick.day)
}

// Today is Friday, January 8.
test "the ticks are Mondays, months or years, as there's room" {
  expect tick_days(30) == [3, 10, 17, 24]
  expect tick_days(100) == [24, 52, 83]
  expect tick_days(400) == [52, 113, 174, 236, 297, 358]
  expect tick_days(2000) == [358, 724, 1089, 1454, 1819]
}

test "every bar fits on the chart, whatever the list and the date" (now: Situation, plan: Plan) {
  chart = lay_out(now, plan, now.list.readers.size + 1)
  for bar in chart.bars {
    expect 0 <= bar.from and bar.from + bar.pickup_days + bar.late_days < bar.to <= chart.span
  }

  expect chart.ticks(now.today).size <= 500
}
