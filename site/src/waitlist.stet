// Everything that a librarian enters about one book. This is what the browser saves.
import json { Json }
import time { Date }

// This limit keeps the page quick to draw.
pub const max_readers = 500

pub type LoanDays = Int where 1 <= it <= 365
pub type Days = Int where 0 <= it <= 365
pub type LoanCount = Int where 0 <= it <= 999

// A reader's name may be blank.
pub data Reader is Json { key id: Int, name: Text = "" }

// An electronic copy's count leaves out the loan that it's on now.
pub type Format is Json = print | electronic(loans_left: LoanCount)

// A holding is one copy of the book. It has no due date while it's on the shelf.
pub data Holding is Json { key id: Int, format: Format, due: Date? = none }

// How this library lends, and how its readers behave.
pub data Terms is Json {
  loan_days: LoanDays = 21,
  // How many days after its due date a print copy typically comes back.
  lateness: Days = 3,
  // How far the early and the late estimates stray from that, on every loan.
  spread: Days = 4,
  // How long a print copy waits on the hold shelf before its loan begins.
  pickup_days: Days = 2,
}

pub type Price = Decimal(2)
pub type Cost = Price where 0 <= it <= 100_000
pub type LicenseLoans = Int where 1 <= it <= 999

pub type Currency is Json = usd | cad | eur | gbp | aud | nzd | inr | zar

// What the library could do about the wait, and at what price.
pub data Offers is Json {
  currency: Currency = :usd,
  print_price: Cost = 28,
  delivery_days: Days = 10,
  license_price: Cost = 55,
  license_loans: LicenseLoans = 26,
  shortest_loan: LoanDays = 7,
}

pub type TargetDays = Int where 0 <= it <= 9999

// A library's policy is a number of days, but an essay's deadline is a date, which draws nearer.
pub type Target is Json = within(TargetDays) | by_date(Date)

pub data Waitlist is Json {
  title: Text = "",
  readers: List<Reader> = [],
  holdings: List<Holding> = [],
  terms: Terms = Terms {},
  offers: Offers = Offers {},
  target: Target = :within(42),
} where @readers.size <= max_readers

pub type QueueSize = Int where 0 <= it <= max_readers

// Puts these people at the back of the queue. If they don't all fit, nobody is added.
pub fn Waitlist.add_readers(edit self, names: [Text]) -> ignorable Bool {
  claim result == (old @readers.size + names.size <= max_readers)
  claim @readers.size == old @readers.size + if result { names.size } else { 0 }

  // Nobody who was waiting loses their place.
  claim every place, reader in old @readers { @readers[place] == reader }

  if @readers.size + names.size > max_readers { return false }
  first_id = (@readers.map(reader => reader.id).max() else 0) + 1
  @readers.append(List.filled_by(names.size, at => Reader { id: first_id + at, name: names[at] }))
  true
}

// Adds unnamed readers at the back, or takes readers off it.
pub fn Waitlist.resize_queue(edit self, size: QueueSize) {
  claim @readers.size == size

  if size < @readers.size { return @readers.truncate(size) }
  @add_readers(List.filled(size - @readers.size, ""))
}

pub fn Waitlist.rename_reader(edit self, id: Int, name: Str) {
  if edit @readers.first_where(reader => reader.id == id) is some(reader) { reader.name = name }
}

// The copy starts out on the shelf. A license starts with as many loans as a new one has.
pub fn Waitlist.add_holding(edit self, is_electronic: Bool) {
  // This is the change that `adding_a_copy_delays_nobody` is about, in promises.stet.
  claim @holdings.size == old @holdings.size + 1
  claim self == Waitlist { ..old self, holdings: @holdings }
  claim @holdings[..@holdings.size - 1] == old @holdings

  id = (@holdings.map(holding => holding.id).max() else 0) + 1
  format: Format = if is_electronic { :electronic(@offers.license_loans) } else { :print }
  @holdings.push(Holding { id, format })
}

pub fn Waitlist.change_holding(edit self, id: Int, change: fn(edit Holding)) {
  if edit @holdings.first_where(holding => holding.id == id) is some(holding) {
    change(edit holding)
  }
}
