// What the page saved while it kept just one book. This is only ever read, by `Library`'s upgrade.
//
// It's a part of `waitlist` because an old list keeps its ids, which no other module can set.
part of waitlist

pub type LoneList {
  title: Text = "",
  readers: List<Reader> = [],
  holdings: List<Holding> = [],
  terms: Terms = Terms {},
  pub readonly offers: LoneOffers = LoneOffers {},
  target: Target = :within(42),
  retired_id: Int = 0,
} where @readers.size <= max_readers
  claim every later in 0..@readers.size {
    every earlier in 0..later { @readers[earlier].id != @readers[later].id }
  }
  // allow(slow-guard): Copies are entered one at a time, so there are never many.
  claim every later in 0..@holdings.size {
    every earlier in 0..later { @holdings[earlier].id != @holdings[later].id }
  }

pub LoneList is Json

// The currency is now shared by all the books.
pub data LoneOffers is Json {
  currency: Currency = :usd,
  print_price: Cost = 28,
  delivery_days: Days = 10,
  license_price: Cost = 55,
  license_loans: LicenseLoans = 26,
  shortest_loan: LoanDays = 7,
}

pub fn LoneList.list(self) -> Waitlist {
  LoneOffers { print_price, delivery_days, license_price, license_loans, shortest_loan, .. } =
    @offers
  Waitlist {
    title: @title,
    readers: @readers,
    holdings: @holdings,
    terms: @terms,
    offers: Offers { print_price, delivery_days, license_price, license_loans, shortest_loan },
    target: @target,
    retired_id: @retired_id,
  }
}
