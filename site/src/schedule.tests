fn turns(supplies: [Supply], readers: Size) -> List<(Int, Int)> {
  lend(supplies, readers).map(loan => (Int(loan.lane), loan.from))
}

test "each reader takes whichever copy is free first" {
  slow = Supply { free_on: 2, turnaround: 10, loans_left: none }
  quick = Supply { free_on: 5, turnaround: 3, loans_left: none }
  expect turns([slow, quick], 6) == [(0, 2), (1, 5), (1, 8), (1, 11), (0, 12), (1, 14)]
}

test "a tie goes to the copy that's listed first" {
  supply = Supply { free_on: 0, turnaround: 7, loans_left: none }
  expect turns([supply, supply], 3) == [(0, 0), (1, 0), (0, 7)]
}

test "the end of the queue goes unserved once every copy has expired" {
  spent = Supply { free_on: 0, turnaround: 7, loans_left: 0 }
  nearly_spent = Supply { free_on: 4, turnaround: 7, loans_left: 2 }
  expect turns([spent, nearly_spent], 5) == [(1, 4), (1, 11)]
}

test "nothing is lent without copies, or without readers" {
  expect turns([], 3).is_empty()
  expect turns([Supply { free_on: 0, turnaround: 7, loans_left: none }], 0).is_empty()
}
