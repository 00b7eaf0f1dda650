// Why what's counted in sharing a budget is what happens to the readers' dates.
part of spending

// The library's own copies lend as they did, and each new one adds the same number of loans.
proof fn a_purchase_helps_as_counted(now: Situation, purchase: Purchase) {
  require is_need_of(purchase.need, now)
  claim missing_with(now, purchase.plan) == missing_with(now, Plan {}) - purchase.helped()
}

proof fn totals_agree(books: [Situation], purchases: [Purchase], lines: [Line]) {
  require purchases.size == books.size and lines.size == books.size
  require every at, purchase in purchases {
    is_need_of(purchase.need, books[at])
      and purchase.plan.days_cut == 0
      and is_line_for(lines[at], books[at], purchase.plan)
  }

  claim lines.sum(line => line.cost.units) == purchases.sum(it => it.cents()) >= 0
  claim lines.sum(line => line.missing_before) == books.sum(now => missing_with(now, Plan {}))
  claim lines.sum(line => line.missing_after)
    == lines.sum(line => line.missing_before) - purchases.sum(it => it.helped())
  decreases books.size

  if books.size > 0 {
    a_purchase_helps_as_counted(books[0], purchases[0])
    totals_agree(books[1..], purchases[1..], lines[1..])
  }
}
