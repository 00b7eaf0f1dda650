// Why no number of new copies helps with a target that falls before they come.
part of advice

// New copies serve nobody before they come, and from then on at least a reader each.
proof fn new_copies_count_once_they_come(now: Situation, lever: Lever, steps: Extra, day: Int) {
  require lever is not :shorter_loans

  spec comes_on = if lever is :print_copies { now.list.offers.delivery_days } else { 0 }
  spec supplies = now.supplies(lever.alone(steps))
  claim if day < comes_on {
    capacity(supplies, day) == capacity(now.supplies(Plan {}), day)
  } else {
    capacity(supplies, day) >= steps
  }
}
