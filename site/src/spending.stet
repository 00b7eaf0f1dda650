// What the recommendation promises a librarian who spends money by it. None of this runs.
import ./forecast { Plan, Situation }
import ./library { Budget }
import ./order { Line, Order, is_line_for, is_order_for }
import ./sharing { Needs, Purchase, is_for, share }
import ./standing { days_allowed, is_need_of, missing_with }

part proofs/spending

// This is what `need_of` claims of each book.
spec fn are_needs_of(needs: Needs, books: [Situation]) -> Bool {
  needs.size == books.size and every at, now in books { is_need_of(needs[at], now) }
}

pub proof fn the_budget_is_never_exceeded(
  books: [Situation],
  needs: Needs,
  budget: Budget,
  order: Order,
) {
  spec purchases = share(needs, budget)

  require are_needs_of(needs, books) and is_order_for(order, books, purchases)

  claim 0 <= order.cost.units <= budget.units

  // The total that's shown is the one that the search counted.
  totals_agree(books, purchases, order.lines)
}

// The rival is any mix of print copies and licenses, for any of the books.
pub proof fn no_other_order_is_better(
  books: [Situation],
  needs: Needs,
  budget: Budget?,
  ours: Order,
  rival: List<Purchase>,
  theirs: Order,
) {
  spec purchases = share(needs, budget)

  require are_needs_of(needs, books) and is_order_for(ours, books, purchases)
  require is_for(rival, needs) and is_order_for(theirs, books, rival)
  require every purchase in rival { purchase.plan.days_cut == 0 }
  require if budget is some(limit) { theirs.cost.units <= limit.units }

  claim ours.missing_after <= theirs.missing_after
  claim if ours.missing_after == theirs.missing_after { ours.cost.units <= theirs.cost.units }
  claim if ours.missing_after == theirs.missing_after and ours.cost == theirs.cost {
    purchases.sum(it => it.items()) <= rival.sum(it => it.items())
  }

  totals_agree(books, purchases, ours.lines)
  totals_agree(books, rival, theirs.lines)
}

pub proof fn no_book_is_harmed(
  books: [Situation],
  needs: Needs,
  budget: Budget?,
  order: Order,
  at: Size,
) {
  spec purchases = share(needs, budget)

  require are_needs_of(needs, books) and is_order_for(order, books, purchases) and at < books.size

  spec line = order.lines[at]
  claim line.plan.days_cut == 0 and line.missing_after <= line.missing_before

  // Nothing is bought for a book whose readers are all in time, or whose target has passed.
  claim if line.missing_before == 0 or days_allowed(books[at]) < 0 { line.plan == Plan {} }
}
