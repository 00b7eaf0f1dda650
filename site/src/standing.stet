// How a whole queue stands against its book's target. Someone who joins today isn't counted.
import ./forecast { Plan, Situation }
import ./options { goal_for }
import ./schedule { Supply, capacity, count_served, loans_by }
import ./sharing { Item, Need }
import ./timetable { days_per_loan }
import ./waitlist { Format, QueueSize }

part proofs/standing

pub data Standing {
  // This is none if nobody is waiting, or somebody has no turn coming.
  longest_wait: Int?,
  // How many readers have no turn coming.
  undated: QueueSize,
  missing: QueueSize,
}

pub fn standing_of(now: Situation) -> Standing {
  spec waiting = now.list.readers.size
  claim result.missing == count_missing(now, Plan {})
  claim result.undated <= waiting and every place in 0..waiting {
    (now.wait(Plan {}, place) is none) == (place >= waiting - result.undated)
  }

  claim result.longest_wait == if waiting == 0 { none } else { now.wait(Plan {}, waiting - 1) }

  (readers, loans) = (now.list.readers.size, now.loans(Plan {}))
  Standing {
    longest_wait: if readers == 0 { none } else { loans.get(readers - 1)?.from },
    undated: max(readers - loans.size, 0),
    missing: count_missing(now, Plan {}),
  }
}

// How many readers would miss the target.
pub fn count_missing(now: Situation, plan: Plan) -> QueueSize {
  // They're the last so many in line, and just those whose own dates are too late, or never come.
  spec waiting = now.list.readers.size
  claim result <= waiting and every place in 0..waiting {
    goal_for(now, place).is_met_by(now.wait(plan, place)) == (place < waiting - result)
  }

  claim if plan.days_cut == 0 { result == missing_with(now, plan) }

  supplies = now.supplies(plan)
  prove if plan.days_cut == 0 {
    max(waiting - capacity(supplies, days_allowed(now)), 0) == missing_with(now, plan)
  } by {
    the_copies_add_up(now, plan, supplies)
  }

  max(now.list.readers.size - count_served(supplies, days_allowed(now)), 0)
}

// This is negative once the target has passed.
pub fn days_allowed(now: Situation) -> Int { goal_for(now, 0).days }

// What new copies could do for this book. Nothing can meet a target that has passed.
pub fn need_of(now: Situation) -> Need {
  claim is_need_of(result, now)

  (offers, days, owned) = (now.list.offers, days_allowed(now), now.list.holdings.size)
  new_copies = now.supplies(Plan { print_copies: 1, licenses: 1 })[owned..].list()
  Need {
    readers: if days < 0 { 0 } else { count_missing(now, Plan {}) },
    print: Item { serves: count_served(new_copies[..1], days), price: offers.print_price },
    license: Item { serves: count_served(new_copies[1..], days), price: offers.license_price },
  }
}

pub spec fn is_need_of(need: Need, now: Situation) -> Bool {
  need.readers == (if days_allowed(now) < 0 { 0 } else { missing_with(now, Plan {}) })
    and need.print.serves == turns_of_a_print_copy(now)
    and need.license.serves == turns_of_a_license(now)
    and need.print.price == now.list.offers.print_price
    and need.license.price == now.list.offers.license_price
}

// Each copy serves so many readers in time, whatever the others do.
pub spec fn missing_with(now: Situation, plan: Plan) -> Int {
  owned =
    now.list.holdings.sum(holding => turns_in_time(now, holding.format, now.return_day(holding)))
  bought = plan.print_copies * turns_of_a_print_copy(now) + plan.licenses * turns_of_a_license(now)
  max(now.list.readers.size - owned - bought, 0)
}

spec fn turns_of_a_print_copy(now: Situation) -> Int {
  turns_in_time(now, :print, now.list.offers.delivery_days)
}

spec fn turns_of_a_license(now: Situation) -> Int {
  turns_in_time(now, :electronic(now.list.offers.license_loans), 0)
}

spec fn turns_in_time(now: Situation, format: Format, free_on: Int) -> Int {
  if days_allowed(now) < free_on { return 0 }
  turns = (days_allowed(now) - free_on) / days_per_loan(now, Plan {}, format) + 1
  if format is :electronic(allowed) { min(turns, allowed) } else { turns }
}
