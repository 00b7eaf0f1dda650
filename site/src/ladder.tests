import ./forecast { Situation }
import ./options { compare, goal_for }
import ./waitlist { QueueSize }

fn drawn(lever: Lever, amounts: [Extra], needed: Extra?, wait: Int?) -> List<Extra> {
  option = Option { lever, needed, rungs: amounts.map(steps => Rung { steps, wait }) }
  rungs_to_draw(option, Terms {}).map(rung => rung.steps)
}

test "bars with short labels are all drawn" {
  expect drawn(:shorter_loans, [0, 3, 6, 9, 12, 15, 16, 17], 16, 99).size == 8
  expect drawn(:licenses, [0, 2, 4, 6, 9, 10], 9, 9999).size == 6
  expect drawn(:licenses, [0], 0, none) == [0]
}

test "long labels leave fewer bars, with the ends and the amount that's needed among them" {
  expect drawn(:print_copies, [0, 42, 84, 126, 168, 210, 247, 248], 247, 36)
    == [0, 84, 168, 247, 248]
  expect drawn(:shorter_loans, [0, 3, 6, 9, 12, 14], none, none) == [0, 6, 12, 14]
  expect drawn(:shorter_loans, [0, 3, 6, 9, 12, 14], 3, 2_912_073) == [0, 3, 14]
}

// The claims say nothing of a call that panics or never ends, so this looks for one.
test "every card has bars to draw, for any list, date, target and reader" (
  now: Situation,
  place: QueueSize,
) {
  for option in compare(now, goal_for(now, min(place, now.list.readers.size))) {
    expect 1 <= rungs_to_draw(option, now.list.terms).size <= 8
  }
}
