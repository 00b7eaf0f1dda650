// How a whole queue stands against its book's target. Someone who joins today isn't counted.
import ./forecast { Plan, Situation }
import ./options { goal_for }
import ./schedule { count_served }
import ./sharing { Item, Need }
import ./waitlist { QueueSize }

pub data Standing {
  // This is none if nobody is waiting, or somebody has no turn coming.
  longest_wait: Int?,
  // How many readers have no turn coming.
  undated: QueueSize,
  missing: QueueSize,
}

pub fn standing_of(now: Situation) -> Standing {
  spec waiting = now.list.readers.size
  claim result.missing == count_missing(now, Plan {})
  claim result.undated <= waiting and every place in 0..waiting {
    (now.wait(Plan {}, place) is none) == (place >= waiting - result.undated)
  }

  claim result.longest_wait == if waiting == 0 { none } else { now.wait(Plan {}, waiting - 1) }

  (readers, loans) = (now.list.readers.size, now.loans(Plan {}))
  Standing {
    longest_wait: if readers == 0 { none } else { loans.get(readers - 1)?.from },
    undated: max(readers - loans.size, 0),
    missing: count_missing(now, Plan {}),
  }
}

// How many readers would miss the target.
pub fn count_missing(now: Situation, plan: Plan) -> QueueSize {
  // They're the last so many in line, and just those whose own dates are too late, or never come.
  spec waiting = now.list.readers.size
  claim result <= waiting and every place in 0..waiting {
    goal_for(now, place).is_met_by(now.wait(plan, place)) == (place < waiting - result)
  }

  max(now.list.readers.size - count_served(now.supplies(plan), days_allowed(now)), 0)
}

// This is negative once the target has passed.
pub fn days_allowed(now: Situation) -> Int { goal_for(now, 0).days }

// What new copies could do for this book. Nothing can meet a target that has passed.
pub fn need_of(now: Situation) -> Need {
  (offers, days, owned) = (now.list.offers, days_allowed(now), now.list.holdings.size)
  new_copies = now.supplies(Plan { print_copies: 1, licenses: 1 })[owned..].list()
  Need {
    readers: if days < 0 { 0 } else { count_missing(now, Plan {}) },
    print: Item { serves: count_served(new_copies[..1], days), price: offers.print_price },
    license: Item { serves: count_served(new_copies[1..], days), price: offers.license_price },
  }
}
