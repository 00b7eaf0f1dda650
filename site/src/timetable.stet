// Just which days each copy is lent for, stated from what the librarian enters and proved of the
// forecast. None of this runs, and it shares no helper with the forecast, so that a slip there
// can't change both.
import ./forecast { Outlook, Plan, Situation }
import ./waitlist { Format, Terms }

// The library's own copies come first, then a plan's print copies, and then its licenses.
pub spec fn lane_count(now: Situation, plan: Plan) -> Int {
  now.list.holdings.size + plan.print_copies + plan.licenses
}

pub spec fn format_in(now: Situation, plan: Plan, lane: Size) -> Format {
  if lane < now.list.holdings.size { return now.list.holdings[lane].format }
  if lane < now.list.holdings.size + plan.print_copies { return :print }
  :electronic(now.list.offers.license_loans)
}

// This is negative for a copy that comes back early. An electronic one is never late.
pub spec fn days_late(terms: Terms, outlook: Outlook, format: Format) -> Int {
  days = match outlook {
    :early => terms.lateness - terms.spread
    :typical => terms.lateness
    :late => terms.lateness + terms.spread
  }

  if format is not :print and days > 0 { 0 } else { days }
}

pub spec fn first_free_day(now: Situation, plan: Plan, lane: Size) -> Int {
  // A new print copy has to be delivered, and a new license works at once.
  if lane >= now.list.holdings.size {
    return if format_in(now, plan, lane) is :print { now.list.offers.delivery_days } else { 0 }
  }

  // A copy on the shelf is free today.
  (holding, terms, today) = (now.list.holdings[lane], now.list.terms, now.today.day_number())
  due = holding.due else return 0

  // From a print copy's late day on, early has it back today, and the others count it as due today.
  if holding.format is :print and today >= due.day_number() + terms.lateness + terms.spread {
    return if now.outlook is :early { 0 } else { days_late(terms, now.outlook, :print) }
  }

  max(due.day_number() + days_late(terms, now.outlook, holding.format), today) - today
}

// A print copy waits to be picked up. However short or early a loan is, it lasts for a day.
pub spec fn days_per_loan(now: Situation, plan: Plan, format: Format) -> Int {
  terms = now.list.terms
  allowed = max(terms.loan_days - plan.days_cut, 1)
  kept = max(allowed + days_late(terms, now.outlook, format), 1)
  if format is :print { terms.pickup_days + kept } else { kept }
}

// `formats` and `supplies` describe the same copies, in the same order.
pub proof fn each_copy_is_as_entered(now: Situation, plan: Plan) {
  spec (formats, supplies) = (now.formats(plan), now.supplies(plan))
  claim formats.size == lane_count(now, plan) and supplies.size == lane_count(now, plan)
  claim every lane, format in formats {
    format == format_in(now, plan, lane)
      and supplies[lane].free_on == first_free_day(now, plan, lane)
      and supplies[lane].turnaround == days_per_loan(now, plan, format)
      and match format {
        :print => supplies[lane].loans_left is none
        :electronic(allowed) => supplies[lane].loans_left == some(allowed)
      }
  }
}

pub proof fn each_loan_takes_its_days(now: Situation, plan: Plan) {
  spec loans = now.loans(plan)
  claim every loan in loans {
    loan.lane < lane_count(now, plan)
      and loan.to - loan.from == days_per_loan(now, plan, format_in(now, plan, loan.lane))
  }

  // It begins on the day that its copy is first free, or that an earlier reader brings it back.
  claim every place, loan in loans {
    loan.from == first_free_day(now, plan, loan.lane) or any earlier in 0..place {
      loans[earlier].lane == loan.lane and loans[earlier].to == loan.from
    }
  }
}

// The date that a reader is given is the first day of their own loan.
pub proof fn a_wait_ends_with_a_loan(now: Situation, plan: Plan, place: Size) {
  spec loans = now.loans(plan)
  claim now.wait(plan, place) == if place < loans.size { some(loans[place].from) } else { none }
}
