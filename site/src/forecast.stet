// Works out when each reader's turn comes, from a waiting list and today's date.
import time { Date }
import ./schedule { Loan, Supply, capacity, lend }
import ./waitlist { Format, Holding, LoanDays, Terms, Waitlist, max_readers }

// An outlook assumes that every loan comes back equally early or late.
pub table Outlook | label: Str | lean: Int {
  early           | "Early"    | -1
  typical         | "Typical"  | 0
  late            | "Late"     | 1
}

// Nobody needs more new copies than there are readers, counting one who joins today.
pub type Extra = Int where 0 <= it <= max_readers + 1

// Changes to try. The empty plan leaves things as they are.
pub data Plan {
  print_copies: Extra = 0,
  licenses: Extra = 0,
  // This only affects loans that haven't begun.
  days_cut: Size = 0,
}

// All that an estimate depends on, apart from the plan and the reader's place.
pub data Situation { list: Waitlist, today: Date, outlook: Outlook }

// How many days after its due date a copy comes back. That's negative if it's early.
pub fn slip(terms: Terms, outlook: Outlook, format: Format) -> Int {
  // An electronic copy returns itself on its due date.
  claim format is :print or result <= 0

  days = terms.lateness + outlook.lean * terms.spread
  if format is :print { days } else { min(days, 0) }
}

pub fn pickup_days(terms: Terms, format: Format) -> Int {
  if format is :print { terms.pickup_days } else { 0 }
}

pub fn loan_days(terms: Terms, plan: Plan) -> LoanDays { max(terms.loan_days - plan.days_cut, 1) }

pub fn days_until(today: Date, date: Date) -> Int { date.day_number() - today.day_number() }

// The day on which a copy comes back from the loan that it's on now. From its late day on, nobody
// can know that, so early has it back today, and the other outlooks count it as due today.
pub fn Situation.return_day(self, holding: Holding) -> Int {
  due = holding.due else return 0
  (due_in, days_late) = (days_until(@today, due), slip(@list.terms, @outlook, holding.format))
  late_day = due_in + slip(@list.terms, :late, holding.format)
  if late_day > 0 { return max(due_in + days_late, 0) }
  if @outlook is :early { 0 } else { days_late }
}

// A copy's place in the list, and how long ago it was due.
pub data Overdue { at: Size, days: Int }

// The print copy that's most overdue, if it has reached its late day and so may be lost.
pub fn Situation.long_overdue(self) -> Overdue? {
  claim match result {
    none => every holding in @list.holdings { not @may_be_lost(holding) }
    some(worst) => worst.at < @list.holdings.size
      and @may_be_lost(@list.holdings[worst.at])
      and worst.days == @days_overdue(@list.holdings[worst.at])
  }

  // No other such copy is more overdue, and any that's as overdue comes later in the list.
  claim every at, holding in @list.holdings {
    if result is some(worst) and @may_be_lost(holding) {
      @days_overdue(holding) < worst.days
        or (@days_overdue(holding) == worst.days and at >= worst.at)
    }
  }

  var worst: Overdue? = none
  for at, holding in @list.holdings {
    due = holding.due else continue
    days = days_until(due, @today)
    if holding.format is not :print or days < slip(@list.terms, :late, :print) { continue }
    if days > (worst?.days else 0) { worst = Overdue { at, days } }
  }

  worst
}

spec fn Situation.days_overdue(self, holding: Holding) -> Int {
  if holding.due is some(due) { @today.day_number() - due.day_number() } else { 0 }
}

spec fn Situation.may_be_lost(self, holding: Holding) -> Bool {
  holding.format is :print
    and @days_overdue(holding) > 0
    and @days_overdue(holding) >= @list.terms.lateness + @list.terms.spread
}

fn Situation.supply(self, plan: Plan, format: Format, free_on: Int) -> Supply {
  terms = @list.terms
  days_kept = max(loan_days(terms, plan) + slip(terms, @outlook, format), 1)
  loans_left: Size? = if format is :electronic(left) { left } else { none }
  Supply { free_on, turnaround: pickup_days(terms, format) + days_kept, loans_left }
}

// The library's own copies come first, then the plan's print copies, and then its licenses.
pub fn Situation.supplies(self, plan: Plan) -> List<Supply> {
  offers = @list.offers
  owned = @list.holdings.map(holding => @supply(plan, holding.format, @return_day(holding)))
  print_copy = @supply(plan, :print, offers.delivery_days)
  license = @supply(plan, :electronic(offers.license_loans), 0)
  owned + List.filled(plan.print_copies, print_copy) + List.filled(plan.licenses, license)
}

// The format of each of those copies, in the same order.
pub fn Situation.formats(self, plan: Plan) -> List<Format> {
  @list.holdings.map(holding => holding.format)
    + List.filled(plan.print_copies, Format.print)
    + List.filled(plan.licenses, Format.electronic(@list.offers.license_loans))
}

// The loans of everyone in line, and then of one more reader who joins today.
pub fn Situation.loans(self, plan: Plan) -> List<Loan> {
  claim never panics
  claim terminates

  lend(@supplies(plan), @list.readers.size + 1)
}

// The days until a copy is ready for the reader at this place, or none if none ever will be.
pub fn Situation.wait(self, plan: Plan, place: Size) -> Int? {
  claim if place <= @list.readers.size {
    every day: Int {
      (result is some(days) and days <= day) == (place < capacity(@supplies(plan), day))
    }
  } else {
    result is none
  }

  claim never panics
  claim terminates

  @loans(plan).get(place)?.from
}

// That wait on this outlook, whichever one the situation has.
pub fn Situation.wait_on(self, outlook: Outlook, place: Size, plan: Plan = Plan {}) -> Int? {
  @seen_as(outlook).wait(plan, place)
}

pub fn Situation.seen_as(self, outlook: Outlook) -> Situation {
  // These are the situations that `outlooks_are_in_order` compares, in promises.stet.
  claim result.list == @list and result.today == @today and result.outlook == outlook

  Situation { ..self, outlook }
}
