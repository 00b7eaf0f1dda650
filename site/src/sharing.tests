import random
import ./forecast { Outlook, Situation }
import ./samples { in_days, license, print_copy, queue_of, today }
import ./standing { need_of }
import ./waitlist { Holding, Offers, Terms, Waitlist }

// Of two of these, the lesser is the better.
data Score { missing: Int = 0, cents: Int = 0, items: Int = 0 }
Score is Ordered

// This goes by each reader's own date, and shares nothing with the search.
fn score_with(earlier: Score, now: Situation, plan: Plan) -> Score {
  (list, loans) = (now.list, now.loans(plan))
  last_day = match list.target {
    :within(days) => days
    :by_date(date) => date.day_number() - today.day_number()
  }

  in_time = min(loans.count(loan => loan.from <= last_day), list.readers.size)
  price = list.offers.print_price * plan.print_copies + list.offers.license_price * plan.licenses
  Score {
    missing: earlier.missing + list.readers.size - in_time,
    cents: earlier.cents + price.units,
    items: earlier.items + plan.print_copies + plan.licenses,
  }
}

// Every order with up to one copy of each kind for each reader.
fn every_score(books: [Situation]) -> Set<Score> {
  var scores = Set.of([Score {}])
  for now in books {
    var next = Set<Score>()
    for print_copies in 0..=now.list.readers.size {
      for licenses in 0..=now.list.readers.size {
        for earlier in scores {
          next.add(score_with(earlier, now, Plan { print_copies, licenses }))
        }
      }
    }

    scores = next
  }

  scores
}

// The prices are few, and some are free, so that there are many ties.
fn small_book(edit rng: random.Rng, outlook: Outlook) -> Situation {
  prices: List<Cost> = [0, 0.01, 10, 20, 30, 29.99]
  holdings: List<Holding> = [print_copy(rng.below(40) - 15), license(rng.below(20), rng.below(3))]
  list = Waitlist(
    readers: queue_of(rng.below(7)),
    holdings: holdings[rng.below(3)..],
    terms: Terms { loan_days: 5 + rng.below(20) },
    offers: Offers {
      print_price: prices[rng.below(6)],
      delivery_days: rng.below(30),
      license_price: prices[rng.below(6)],
      license_loans: 1 + rng.below(4),
    },
    target: if rng.below(4) == 0 {
      :by_date(in_days(rng.below(5) - 2))
    } else {
      :within(rng.below(60))
    },
  )
  Situation { list, today, outlook }
}

test "the purchases are as good as the best of every order, by the readers' own dates" (seed: u32) {
  var rng = random.new(seed), books = List<Situation>()
  outlook = Outlook.all[rng.below(3)]
  for _ in 0..=rng.below(3) { books.push(small_book(edit rng, outlook)) }
  scores = every_score(books)
  budgets: List<Budget?> = [none, 0, 0.02, 19.99, 20, 40, 59.99, 60, 100, 150]
  for budget in budgets {
    var score = Score {}
    for at, purchase in share(books.map(now => need_of(now)), budget) {
      score = score_with(score, books[at], purchase.plan)
    }

    var best: Score? = none
    for other in scores {
      if budget is some(limit) and other.cents > limit.units { continue }
      best = min(best else other, other)
    }

    expect score == best
  }
}

// The claims say nothing of a call that panics, so these look for one.
test "any books can share any budget" (first: Situation, second: Situation, budget: Budget?) {
  expect share([need_of(first), need_of(second)], budget).size == 2
}

test "the dearest and longest lists are shared to the cent" {
  set_time_limit(120s)
  item = Item { serves: 1, price: 100_000 }
  needs = List.filled(max_books, Need { readers: 500, print: item, license: item })
  (budget, items): (Budget?, Int) = each((none, 15_000), (some(999_999.99), 9))
  purchases = share(needs, budget)
  expect purchases.sum(purchase => purchase.items()) == items
  expect purchases.sum(purchase => purchase.cents()) == items * 10_000_000
}
