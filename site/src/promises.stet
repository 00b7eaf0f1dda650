// What the page promises about its estimates, proved for every waiting list, outlook and plan.
// None of this runs.
import ./forecast { Plan, Situation }
import ./schedule { Supply, capacity, loans_by }
import ./waitlist { Holding }

part proofs/promises

// A wait of none is a turn that never comes, which is later than any day.
pub spec fn is_no_later(wait: Int?, other: Int?) -> Bool {
  if other is some(limit) { wait is some(days) and days <= limit } else { true }
}

pub proof fn readers_are_served_in_order(now: Situation, plan: Plan, ahead: Size, behind: Size) {
  require ahead <= behind
  claim is_no_later(now.wait(plan, ahead), now.wait(plan, behind))
}

pub proof fn no_copy_is_lent_twice_at_once(now: Situation, plan: Plan) {
  spec loans = now.loans(plan)
  claim every i, a in loans {
    a.from < a.to and every j, b in loans {
      i == j or a.lane != b.lane or a.to <= b.from or b.to <= a.from
    }
  }

  // Nor does anybody get a copy in the past, or before whoever has it now brings it back.
  claim every loan in loans {
    loan.from >= 0
      and if now.list.holdings.get(loan.lane) is some(holding) {
        loan.from >= now.return_day(holding)
      }
  }
}

// Only the early outlook counts on anybody giving up a copy before it's due.
pub proof fn no_loan_is_cut_short(now: Situation, plan: Plan) {
  require now.outlook != :early
  claim every loan in now.loans(plan) {
    loan.to - loan.from >= now.list.terms.loan_days - plan.days_cut
  }

  claim every loan in now.loans(plan) {
    if now.list.holdings.get(loan.lane) is some(holding) and holding.due is some(due) {
      now.today.day_number() + loan.from >= due.day_number()
    }
  }
}

// A print copy that's still out, and comes back within the give or take of the typical lateness, is
// back between its early and late days, however overdue it is. `back_on` is counted from today.
pub proof fn a_likely_return_is_foreseen(now: Situation, holding: Holding, back_on: Size) {
  spec terms = now.list.terms

  require holding.format is :print
  require holding.due is some(due)
    and -terms.spread
      <= now.today.day_number() + back_on - due.day_number() - terms.lateness
      <= terms.spread

  claim now.seen_as(:early).return_day(holding) <= back_on <= now.seen_as(:late).return_day(holding)
}

// Until a copy's late day, the date that it's expected back on doesn't slip as that date draws
// near.
pub proof fn an_expected_return_stays_put(now: Situation, later: Situation, holding: Holding) {
  spec (today, terms) = (now.today.day_number(), now.list.terms)
  spec expected = today + now.return_day(holding)

  require later.list == now.list and later.outlook == now.outlook
  require today <= later.today.day_number() <= expected
  require holding.due is some(due)
    and later.today.day_number() < due.day_number() + terms.lateness + terms.spread

  claim later.today.day_number() + later.return_day(holding) == expected
}

// Unless there's a warning, no print copy is counted as due on any day but its real due date.
pub proof fn no_due_date_is_moved_without_a_warning(now: Situation, at: Size) {
  require now.long_overdue() is none
  require at < now.list.holdings.size and now.list.holdings[at].format is :print

  spec (holding, terms) = (now.list.holdings[at], now.list.terms)
  spec (today, days_late) =
    (now.today.day_number(), terms.lateness + now.outlook.lean * terms.spread)
  claim if holding.due is some(due) {
    today + now.return_day(holding) == max(due.day_number() + days_late, today)
  }
}

// Nobody is told that their turn will never come while the library owns a print copy.
pub proof fn a_print_copy_reaches_everyone(now: Situation, plan: Plan, lane: Size, place: Size) {
  require lane < now.list.holdings.size and now.list.holdings[lane].format is :print
  require place <= now.list.readers.size
  claim now.wait(plan, place) is not none

  spec supplies = now.supplies(plan)
  spec day = supplies[lane].free_on + place * supplies[lane].turnaround
  prove loans_by(supplies[lane], day) == place + 1
  prove capacity(supplies, day) > place
  prove now.wait(plan, place) is some(days) and days <= day
}

pub proof fn no_license_is_overused(now: Situation, plan: Plan, lane: Size) {
  spec times_lent = now.loans(plan).count(loan => loan.lane == lane)
  claim if now.list.holdings.get(lane) is some(holding) and holding.format is :electronic(allowed) {
    times_lent <= allowed
  }

  // The same goes for the licenses that a plan would buy.
  claim if lane >= now.list.holdings.size + plan.print_copies {
    times_lent <= now.list.offers.license_loans
  }
}

// This covers any copy that a librarian adds to the list, however late it's due or nearly spent.
pub proof fn adding_a_copy_delays_nobody(
  before: Situation,
  after: Situation,
  added: Holding,
  plan: Plan,
  place: Size,
) {
  require after.list.holdings == before.list.holdings + [added]
  require after.list.readers == before.list.readers
  require after.list.terms == before.list.terms and after.list.offers == before.list.offers
  require after.today == before.today and after.outlook == before.outlook
  claim is_no_later(after.wait(plan, place), before.wait(plan, place))

  doing_no_worse(after, plan, before, plan, place)
}

// Buying more of either kind, or cutting loans further, never makes a turn later.
pub proof fn doing_more_delays_nobody(now: Situation, less: Plan, more: Plan, place: Size) {
  require less.print_copies <= more.print_copies and less.licenses <= more.licenses
  require less.days_cut <= more.days_cut
  claim is_no_later(now.wait(more, place), now.wait(less, place))

  doing_no_worse(now, more, now, less, place)
}

// The early date is never after the typical one, nor the typical one after the late one.
pub proof fn outlooks_are_in_order(hopeful: Situation, gloomy: Situation, plan: Plan, place: Size) {
  require hopeful.list == gloomy.list and hopeful.today == gloomy.today
  require Int(hopeful.outlook) <= Int(gloomy.outlook)
  claim is_no_later(hopeful.wait(plan, place), gloomy.wait(plan, place))

  doing_no_worse(hopeful, plan, gloomy, plan, place)
}
