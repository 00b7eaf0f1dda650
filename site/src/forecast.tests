import sim
import ./samples { in_days, license, print_copy, queue_of, today }
import ./waitlist { Offers }

// The default terms are 21-day loans that are picked up in 2 days, and are 3 days late, give or
// take 4. So a print copy goes round in 22, 26 or 30 days, and an electronic one in 20, 21 or 21.
fn turn_days(holdings: List<Holding>, outlook: Outlook, plan: Plan = Plan {}) -> List<Int> {
  list = Waitlist(readers: queue_of(2), holdings: holdings)
  Situation { list, today, outlook }.loans(plan).map(loan => loan.from)
}

test "lateness adds up over the loans of a print copy" {
  expect turn_days([print_copy(5)], :early) == [4, 26, 48]
  expect turn_days([print_copy(5)], :typical) == [8, 34, 60]
  expect turn_days([print_copy(5)], :late) == [12, 42, 72]
}

test "an electronic copy can be early, but is never late, and needs no picking up" {
  expect turn_days([license(5, 9)], :early) == [4, 24, 44]
  expect turn_days([license(5, 9)], :typical) == [5, 26, 47]
  expect turn_days([license(5, 9)], :late) == [5, 26, 47]
}

test "the loan that's out now doesn't count against the loans that are left" {
  expect turn_days([license(5, 2)], :typical) == [5, 26]
  expect turn_days([license(5, 0)], :typical).is_empty()
}

test "a print copy that's long overdue counts as due today, and an overdue license is back" {
  expect turn_days([print_copy(-40)], :early) == [0, 22, 44]
  expect turn_days([print_copy(-40)], :typical) == [3, 29, 55]
  expect turn_days([license(-40, 9)], :late) == [0, 21, 42]
}

test "a copy on the shelf is ready today, however late readers are" {
  expect turn_days([Holding { id: 0, format: :print }], :late) == [0, 30, 60]
}

test "a new print copy has to be delivered, but a new license works at once" {
  expect turn_days([], :typical, plan: Plan { print_copies: 1 }) == [10, 36, 62]
  expect turn_days([], :typical, plan: Plan { licenses: 2 }) == [0, 0, 21]
}

test "shorter loans leave the current due dates alone" {
  expect turn_days([print_copy(20)], :typical, plan: Plan { days_cut: 14 }) == [23, 35, 47]
}

test "a reader keeps a copy for at least a day" {
  expect turn_days([license(0, 9)], :early, plan: Plan { days_cut: 99 }) == [0, 1, 2]
}

type Few = Int where 0 <= it <= 12
type Offset = Int where -12 <= it <= 12

// A copy with no `due_in` is on the shelf, and one with no `loans_left` is in print.
data Sketch { due_in: Offset?, loans_left: Few? }

// A library, and the changes that it's trying. The numbers are small so that loans often tie.
data Scenario {
  copies: List<Sketch>,
  terms: Terms,
  readers: Few,
  new_print_copies: Few,
  delivery_days: Few,
  new_licenses: Few,
  license_loans: Few,
  days_cut: Few,
} where @license_loans >= 1

data DeskCopy { is_print: Bool, back_on: Int, loans_left: Int }

// This walks through the calendar a day at a time, as a circulation desk would, and shares no code
// with the forecast. Each loan comes back as many days after its real due date as `days_late` says,
// and a copy that's back by now is lent today. It serves the queue, and then one reader who joins
// today.
fn loans_at_the_desk(scenario: Scenario, days_late: fn() -> Int) -> List<Loan> {
  (terms, readers) = (scenario.terms, scenario.readers + 1)
  var copies = List<DeskCopy>()
  for sketch in scenario.copies {
    (is_print, late) = (sketch.loans_left is none, days_late())
    back_on = match sketch.due_in {
      none => 0
      some(days) => days + if is_print or late < 0 { late } else { 0 }
    }

    copies.push(DeskCopy { is_print, back_on, loans_left: sketch.loans_left else readers })
  }

  for _ in 0..scenario.new_print_copies {
    copies.push(DeskCopy { is_print: true, back_on: scenario.delivery_days, loans_left: readers })
  }

  for _ in 0..scenario.new_licenses {
    copies.push(DeskCopy { is_print: false, back_on: 0, loans_left: scenario.license_loans })
  }

  length = max(terms.loan_days - scenario.days_cut, 1)
  var served = List<Loan>(), day = 0
  while served.size < readers and copies.any(one => one.loans_left > 0) {
    for lane in 0..copies.size {
      edit one = copies[lane]
      if one.back_on > day or one.loans_left == 0 or served.size == readers { continue }
      kept = max(length + days_late(), 1)
      one.back_on = day + if one.is_print { terms.pickup_days + kept } else { min(kept, length) }
      one.loans_left -= 1
      served.push(Loan { lane, from: day, to: one.back_on })
    }

    day += 1
  }

  served
}

fn forecast_loans(scenario: Scenario, outlook: Outlook) -> List<Loan> {
  holdings = List.filled_by(scenario.copies.size, id => {
    sketch = scenario.copies[id]
    format: Format = if sketch.loans_left is some(left) { :electronic(left) } else { :print }
    Holding { id, format, due: sketch.due_in.map(days => in_days(days)) }
  })

  offers = Offers { delivery_days: scenario.delivery_days, license_loans: scenario.license_loans }
  list = Waitlist(
    readers: queue_of(scenario.readers),
    holdings: holdings,
    terms: scenario.terms,
    offers: offers,
  )
  Situation { list, today, outlook }.loans(Plan {
    print_copies: scenario.new_print_copies,
    licenses: scenario.new_licenses,
    days_cut: scenario.days_cut,
  })
}

// Half of the runs try no changes, since new copies would hide the old ones' later loans.
fn Scenario.trying(self, has_plan: Bool) -> Scenario {
  if has_plan {
    self
  } else {
    Scenario { ..self, new_print_copies: 0, new_licenses: 0, days_cut: 0 }
  }
}

// A desk can't tell when a print copy will be back once its late day has come. This gives each such
// copy the due date that an outlook assumes for it, and leaves the others alone.
fn Scenario.assuming(self, due_in: Offset?) -> Scenario {
  most_days_late = @terms.lateness + @terms.spread
  copies = @copies.map(sketch => {
    is_unknowable =
      sketch.loans_left is none and sketch.due_in is some(days) and -days >= most_days_late
    if is_unknowable { Sketch { ..sketch, due_in } } else { sketch }
  })

  Scenario { ..self, copies }
}

fn expect_what_the_desk_sees(scenario: Scenario) {
  (lateness, spread) = (scenario.terms.lateness, scenario.terms.spread)
  (back_today, due_today) = (scenario.assuming(none), scenario.assuming(0))
  expect forecast_loans(scenario, :early) == loans_at_the_desk(back_today, () => lateness - spread)
  expect forecast_loans(scenario, :typical) == loans_at_the_desk(due_today, () => lateness)
  expect forecast_loans(scenario, :late) == loans_at_the_desk(due_today, () => lateness + spread)
}

test "each estimate is what a desk sees if every loan comes back as that outlook says" (
  drawn: Scenario,
  has_plan: Bool,
) {
  expect_what_the_desk_sees(drawn.trying(has_plan))
}

// Drawn terms are seldom small enough to put a late day near today, so this tries all that are.
test "the desk agrees on each day from before a copy is due until after its late day" {
  (due_in, lateness, spread) = (each(-12..=2), each(0..=6), each(0..=5))
  expect_what_the_desk_sees(Scenario {
    copies: [Sketch { due_in, loans_left: none }, Sketch { due_in, loans_left: 1 }],
    terms: Terms { lateness, spread },
    readers: 2,
    new_print_copies: 0,
    delivery_days: 0,
    new_licenses: 0,
    license_loans: 1,
    days_cut: 0,
  })
}

test "any mix of early and late returns lands between the early and the late estimates" (
  drawn: Scenario,
  has_plan: Bool,
) {
  scenario = drawn.trying(has_plan)
  (lateness, spread) = (scenario.terms.lateness, scenario.terms.spread)
  seen = loans_at_the_desk(scenario, () => lateness - spread + Sim.below(2 * spread + 1))
  (early, late) = (forecast_loans(scenario, :early), forecast_loans(scenario, :late))
  expect early.size == seen.size and late.size == seen.size
  for place, loan in seen { expect early[place].from <= loan.from <= late[place].from }
}
