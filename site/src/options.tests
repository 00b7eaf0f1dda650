import time { Date }
import ./samples { print_copy, queue_of, today }
import ./waitlist { QueueSize }

// One print copy is back in 8 days and goes round in 26, so the sixth reader waits 138 days.
const sixth = Situation {
  list: Waitlist(readers: queue_of(6), holdings: [print_copy(5)]),
  today,
  outlook: :typical,
}

fn needs(days: Int) -> List<Extra?> {
  compare(sixth, Goal { place: 5, days }).map(option => option.needed)
}

test "a goal that's met already, even to the day, needs nothing" {
  expect needs(138) == [0, 0, 0]
  expect needs(137) == [1, 1, 1]
}

// By day 35 the old copy serves two readers, a new print copy one, and a license two.
test "each lever goes just far enough" {
  expect needs(35) == [4, 2, none]
  expect needs(36) == [2, 2, none]
}

test "loans aren't cut below the shortest that's allowed" {
  expect needs(68)[2] == 14
  expect needs(67)[2] is none
}

test "print copies can't help before they're delivered, and nothing helps yesterday" {
  expect needs(9) == [none, 5, none]
  expect needs(-1) == [none, none, none]
}

test "the rungs show the wait at each amount" {
  licenses = compare(sixth, Goal { place: 5, days: 35 })[1]
  expect licenses.rungs.map(rung => rung.wait) == [138, 60, 34, 21, 21, 8]
}

test "a long ladder is thinned out, but keeps its ends and the amount that's needed" {
  expect amounts_up_to(41, 40) == [0, 7, 14, 21, 28, 35, 40, 41]
  expect amounts_up_to(0, 0) == [0]
}

test "the cheaper purchase goes by the total, and not by the price of one" {
  offers = sixth.list.offers
  expect cheaper_purchase(offers, compare(sixth, Goal { place: 5, days: 35 })) == :licenses
  expect cheaper_purchase(offers, compare(sixth, Goal { place: 5, days: 36 })) == :print_copies
  expect cheaper_purchase(offers, compare(sixth, Goal { place: 5, days: 9 })) is none
  expect cheaper_purchase(offers, compare(sixth, Goal { place: 5, days: 138 })) is none
}

// The claims say nothing of a call that panics, so this looks for one.
test "the levers can be compared for any list, date, target and reader" (
  now: Situation,
  place: QueueSize,
) {
  goal = goal_for(now, min(place, now.list.readers.size))
  options = compare(now, goal)
  expect options.map(option => option.lever) == [:print_copies, :licenses, :shorter_loans]
  expect cheaper_purchase(now.list.offers, options) != :shorter_loans
}

test "a target at the end of the calendar is met already, with the most readers" {
  last_day = Date.of(9999, 12, 31) else panic("that's a real date")
  list = Waitlist(readers: queue_of(500), holdings: [print_copy(5)], target: :by_date(last_day))
  now = Situation { ..sixth, list }
  expect compare(now, goal_for(now, 500)).map(option => option.needed) == [0, 0, 0]
}
