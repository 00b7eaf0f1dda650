import sim
import ./samples { license, print_copy, queue_of, today }

// The default terms are 21-day loans that are picked up in 2 days, and are 3 days late, give or
// take 4. So a print copy goes round in 22, 26 or 30 days, and an electronic one in 20, 21 or 21.
fn waits(holdings: List<Holding>, outlook: Outlook, plan: Plan = Plan {}) -> List<Int> {
  situation = Situation { list: Waitlist { holdings, readers: queue_of(2) }, today, outlook }
  situation.loans(plan).map(loan => loan.from)
}

test "lateness adds up over the loans of a print copy" {
  expect waits([print_copy(5)], :early) == [4, 26, 48]
  expect waits([print_copy(5)], :typical) == [8, 34, 60]
  expect waits([print_copy(5)], :late) == [12, 42, 72]
}

test "an electronic copy can be early, but is never late, and needs no picking up" {
  expect waits([license(5, 9)], :early) == [4, 24, 44]
  expect waits([license(5, 9)], :typical) == [5, 26, 47]
  expect waits([license(5, 9)], :late) == [5, 26, 47]
}

test "the loan that's out now doesn't count against the loans that are left" {
  expect waits([license(5, 2)], :typical) == [5, 26]
  expect waits([license(5, 0)], :typical).is_empty()
}

test "an overdue copy counts as due today" {
  expect waits([print_copy(-40)], :early) == [0, 22, 44]
  expect waits([print_copy(-40)], :typical) == [3, 29, 55]
  expect waits([license(-40, 9)], :late) == [0, 21, 42]
}

test "a copy on the shelf is ready today, however late readers are" {
  expect waits([Holding { id: 0, format: :print }], :late) == [0, 30, 60]
}

test "a new print copy has to be delivered, but a new license works at once" {
  expect waits([], :typical, plan: Plan { print_copies: 1 }) == [10, 36, 62]
  expect waits([], :typical, plan: Plan { licenses: 2 }) == [0, 0, 21]
}

test "shorter loans leave the current due dates alone" {
  expect waits([print_copy(20)], :typical, plan: Plan { days_cut: 14 }) == [23, 35, 47]
}

test "a reader keeps a copy for at least a day" {
  expect waits([license(0, 9)], :early, plan: Plan { days_cut: 99 }) == [0, 1, 2]
}

type Few = Int where 0 <= it <= 12
data Sketch { due_in: Few, loans_left: Few? }

// This walks through the calendar a day at a time, as a circulation desk would, and shares no code
// with the forecast. Each loan comes back as many days late as `days_late` says.
fn waits_at_the_desk(
  copies: [Sketch],
  terms: Terms,
  readers: Int,
  days_late: fn() -> Int,
) -> List<Int> {
  var back_on = List<Int>(), loans_left = List<Int>(), served = List<Int>(), day = 0
  for sketch in copies {
    late = days_late()
    back_on.push(sketch.due_in + if sketch.loans_left is none or late < 0 { late } else { 0 })
    loans_left.push(sketch.loans_left else readers)
  }

  while served.size < readers and loans_left.any(left => left > 0) {
    for at, sketch in copies {
      if back_on[at] > day or loans_left[at] == 0 or served.size == readers { continue }
      served.push(day)
      loans_left[at] -= 1
      kept = max(terms.loan_days + days_late(), 1)
      is_print = sketch.loans_left is none
      back_on[at] = day
        + if is_print { terms.pickup_days + kept } else { min(kept, terms.loan_days) }
    }

    day += 1
  }

  served
}

fn forecast_waits(copies: [Sketch], terms: Terms, readers: Few, outlook: Outlook) -> List<Int> {
  holdings = copies.map(sketch => match sketch.loans_left {
    some(left) => license(sketch.due_in, left)
    none => print_copy(sketch.due_in)
  })

  list = Waitlist { holdings, terms, readers: queue_of(readers) }
  Situation { list, today, outlook }.loans(Plan {}).map(loan => loan.from)
}

test "the typical estimate is what a desk sees if every loan is typical" (
  copies: List<Sketch>,
  terms: Terms,
  readers: Few,
) {
  seen = waits_at_the_desk(copies, terms, readers + 1, () => terms.lateness)
  expect forecast_waits(copies, terms, readers, :typical) == seen
}

test "any mix of early and late returns lands between the early and the late estimates" (
  copies: List<Sketch>,
  terms: Terms,
  readers: Few,
) {
  earliest = terms.lateness - terms.spread
  seen =
    waits_at_the_desk(copies, terms, readers + 1, () => earliest + Sim.below(2 * terms.spread + 1))
  early = forecast_waits(copies, terms, readers, :early)
  late = forecast_waits(copies, terms, readers, :late)
  expect early.size == seen.size and late.size == seen.size
  for place, wait in seen { expect early[place] <= wait <= late[place] }
}
