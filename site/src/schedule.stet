// Lends copies to a queue. This file knows nothing of dates, formats or prices. Days are counted
// from today, which is day 0, and a reader is known by their place in the queue, counted from 0.
//
// How long a loan lasts depends on the copy, and never on who has it. So each copy has a timetable
// of its own that no other copy can disturb, which is why a new copy can't set anybody back.
part proofs/schedule

pub type Turnaround = Int where it >= 1

// What one copy has to offer the queue.
pub data Supply {
  // The day on which it's first free.
  free_on: Int,
  // The days from one reader's turn to the next one's.
  turnaround: Turnaround,
  // This is none for a copy that never expires.
  loans_left: Size?,
}

// The reader has the copy from the day `from`, and it's free again on the day `to`.
pub data Loan { lane: Size, from: Int, to: Int }

// How many loans a copy can have begun by the end of a day, if it never stands idle.
pub spec fn loans_by(supply: Supply, day: Int) -> Int {
  if day < supply.free_on { return 0 }
  unlimited = (day - supply.free_on) / supply.turnaround + 1
  if supply.loans_left is some(left) { min(unlimited, left) } else { unlimited }
}

// How many readers all the copies can have served by the end of a day.
pub spec fn capacity(supplies: [Supply], day: Int) -> Int {
  supplies.sum(supply => loans_by(supply, day))
}

// Counts what `capacity` describes. It's much quicker than making the loans.
pub fn count_served(supplies: [Supply], day: Int) -> Int {
  claim result == capacity(supplies, day)

  supplies.sum(supply => {
    begun = if day < supply.free_on { 0 } else { (day - supply.free_on) / supply.turnaround + 1 }
    min(begun, supply.loans_left else begun)
  })
}

// Gives a loan to each reader in turn. The list is short if the copies expire before the queue
// ends.
pub fn lend(supplies: [Supply], readers: Size) -> List<Loan> {
  claim result.size <= readers

  // A loan is of a copy that exists and has come back, and it runs for its full length.
  claim every loan in result {
    loan.lane < supplies.size
      and loan.from >= supplies[loan.lane].free_on
      and loan.to == loan.from + supplies[loan.lane].turnaround
  }

  // Readers are served in queue order.
  claim every later in 0..result.size {
    every earlier in 0..later { result[earlier].from <= result[later].from }
  }

  // No copy is lent to two people at once.
  claim every later in 0..result.size {
    every earlier in 0..later {
      result[earlier].lane != result[later].lane or result[earlier].to <= result[later].from
    }
  }

  // No copy stands idle: a loan begins when its copy is first free, or as an earlier one ends.
  claim every place, loan in result {
    loan.from == supplies[loan.lane].free_on or any earlier in 0..place {
      result[earlier].lane == loan.lane and result[earlier].to == loan.from
    }
  }

  // No copy exceeds its allowed number of loans.
  claim every lane in 0..supplies.size {
    if supplies[lane].loans_left is some(allowed) {
      result.count(loan => loan.lane == lane) <= allowed
    }
  }

  // Nobody waits longer than they must, or is turned away while a copy could serve them.
  claim every place in 0..readers {
    every day: Int {
      (place < result.size and result[place].from <= day) == (place < capacity(supplies, day))
    }
  }

  var shelf = supplies.list(), loans = List<Loan>()
  while loans.size < readers {
    invariant loans.size <= readers and shelf_matches(supplies, loans, shelf)
    invariant is_orderly(supplies, loans, shelf)

    // Each loan takes one from what the shelf can still offer, which is why the next is prompt too.
    invariant is_prompt(supplies, loans) and is_accounted_for(supplies, loans, shelf)

    // The days can't run away, so counting them never overflows.
    invariant every at, supply in supplies {
      shelf[at].free_on <= supply.free_on + loans.size * supply.turnaround
    }

    lane = first_free(shelf) else break
    spec (earlier_loans, earlier_shelf) = (loans, shelf)
    loans.push(Loan { lane, from: shelf[lane].free_on, to: shelf[lane].after_a_loan().free_on })
    shelf[lane] = shelf[lane].after_a_loan()
    proof lending_keeps_pace(supplies, earlier_loans, earlier_shelf, lane, loans, shelf)
  }

  loans
}

fn Supply.can_lend(self) -> Bool { @loans_left != some(0) }

fn Supply.after_a_loan(self) -> Supply {
  require @can_lend()

  loans_left: Size? = if @loans_left is some(left) { left - 1 } else { none }
  Supply { ..self, free_on: @free_on + @turnaround, loans_left }
}

// Of the copies that can still be lent, this is the one that's free soonest. A tie goes to the
// first.
fn first_free(shelf: [Supply]) -> Size? {
  claim if result is some(lane) {
    lane < shelf.size
      and shelf[lane].can_lend()
      and every other in shelf { not other.can_lend() or shelf[lane].free_on <= other.free_on }
  } else {
    every supply in shelf { not supply.can_lend() }
  }

  var best: Size? = none
  for lane, supply in shelf {
    if not supply.can_lend() { continue }
    if best is some(found) and shelf[found].free_on <= supply.free_on { continue }
    best = lane
  }

  best
}
