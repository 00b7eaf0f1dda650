// What the loop in `lend` keeps true, and why it serves each reader on the first day that it can.
part of schedule

// The shelf holds what's left of each copy after the loans so far.
spec fn shelf_matches(supplies: [Supply], loans: [Loan], shelf: [Supply]) -> Bool {
  shelf.size == supplies.size and every lane in 0..supplies.size {
    shelf[lane].turnaround == supplies[lane].turnaround
      and shelf[lane].free_on >= supplies[lane].free_on
      and if supplies[lane].loans_left is some(allowed) {
        shelf[lane].loans_left is some(left)
          and left + loans.count(loan => loan.lane == lane) == allowed
      }
  }
}

// The loans so far are in order and apart, and any that the shelf can still make comes after them.
spec fn is_orderly(supplies: [Supply], loans: [Loan], shelf: [Supply]) -> Bool {
  every place, loan in loans {
    loan.lane < supplies.size
      and loan.lane < shelf.size
      and supplies[loan.lane].free_on <= loan.from
      and loan.to == loan.from + supplies[loan.lane].turnaround
      and loan.to <= shelf[loan.lane].free_on
      and (every supply in shelf { not supply.can_lend() or loan.from <= supply.free_on })
      and every earlier in 0..place {
        loans[earlier].from <= loan.from
          and (loans[earlier].lane != loan.lane or loans[earlier].to <= loan.from)
      }
  }
}

// Each loan so far begins on the first day by which the copies can serve that many readers.
spec fn is_prompt(supplies: [Supply], loans: [Loan]) -> Bool {
  every place in 0..loans.size {
    every day: Int {
      (loans[place].from <= day) == (place < capacity(supplies, day))
    }
  }
}

// From the latest loan on, all that the copies had to offer is either lent or still on the shelf.
spec fn is_accounted_for(supplies: [Supply], loans: [Loan], shelf: [Supply]) -> Bool {
  every day: Int {
    if loans.is_empty() or loans[loans.size - 1].from <= day {
      capacity(supplies, day) == loans.size + capacity(shelf, day)
    }
  }
}

proof fn a_loan_uses_up_one(before: Supply, after: Supply, day: Int) {
  require before.can_lend() and is_after_a_loan(before, after) and before.free_on <= day
  claim loans_by(before, day) == loans_by(after, day) + 1
}

spec fn is_after_a_loan(before: Supply, after: Supply) -> Bool {
  after.free_on == before.free_on + before.turnaround
    and after.turnaround == before.turnaround
    and if before.loans_left is some(left) {
      after.loans_left is some(fewer) and fewer == left - 1
    } else {
      after.loans_left is none
    }
}

proof fn lending_keeps_pace(
  supplies: [Supply],
  loans: [Loan],
  shelf: [Supply],
  lane: Int,
  new_loans: [Loan],
  new_shelf: [Supply],
) {
  require is_prompt(supplies, loans) and is_accounted_for(supplies, loans, shelf)
  require 0 <= lane < shelf.size and shelf[lane].can_lend()
  require every other in shelf { not other.can_lend() or shelf[lane].free_on <= other.free_on }
  require loans.is_empty() or loans[loans.size - 1].from <= shelf[lane].free_on
  require new_loans.size == loans.size + 1 and new_loans[..loans.size] == loans
  require new_loans[loans.size].from == shelf[lane].free_on
  require new_shelf.size == shelf.size and new_shelf == shelf.with_item_at(lane, new_shelf[lane])
  require is_after_a_loan(shelf[lane], new_shelf[lane])
  claim is_prompt(supplies, new_loans) and is_accounted_for(supplies, new_loans, new_shelf)

  prove every day: Int {
    if shelf[lane].free_on <= day {
      capacity(shelf, day) == capacity(new_shelf, day) + 1 and capacity(new_shelf, day) >= 0
    } else {
      capacity(shelf, day) == 0
    }
  } by {
    if shelf[lane].free_on <= day { a_loan_uses_up_one(shelf[lane], new_shelf[lane], day) }
  }
}
