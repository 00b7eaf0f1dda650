// Everything that a librarian enters about one book.
import json { Json }
import time { Date }
import extra/sortable/moves { Move }

part lone_list

// This limit keeps the page quick to draw.
pub const max_readers = 500

pub type LoanDays = Int where 1 <= it <= 365
pub type Days = Int where 0 <= it <= 365
pub type LoanCount = Int where 0 <= it <= 999

// A reader's name may be blank.
pub data Reader is Json { key id: Int, name: Text = "" }

// An electronic copy's count leaves out the loan that it's on now.
pub type Format is Json = print | electronic(loans_left: LoanCount)

// A holding is one copy of the book. It has no due date while it's on the shelf.
pub data Holding is Json { key id: Int, format: Format, due: Date? = none }

// How this library lends, and how its readers behave.
pub data Terms is Json {
  loan_days: LoanDays = 21,
  // How many days after its due date a print copy typically comes back.
  lateness: Days = 3,
  // How far the early and the late estimates stray from that, on every loan.
  spread: Days = 4,
  // How long a print copy waits on the hold shelf before its loan begins.
  pickup_days: Days = 2,
}

pub type Price = Decimal(2)
pub type Cost = Price where 0 <= it <= 100_000
pub type LicenseLoans = Int where 1 <= it <= 999

pub type Currency is Json = usd | cad | eur | gbp | aud | nzd | inr | zar

// What the library could do about the wait, and at what price.
pub data Offers is Json {
  print_price: Cost = 28,
  delivery_days: Days = 10,
  license_price: Cost = 55,
  license_loans: LicenseLoans = 26,
  shortest_loan: LoanDays = 7,
}

pub type TargetDays = Int where 0 <= it <= 9999

// A library's policy is a number of days, but an essay's deadline is a date, which draws nearer.
pub type Target is Json = within(TargetDays) | by_date(Date)

// Only this module can change the queue or the copies, so its claims cover every way to do so.
pub type Waitlist {
  pub title: Text = "",
  pub readonly readers: List<Reader> = [],
  pub readonly holdings: List<Holding> = [],
  pub terms: Terms = Terms {},
  pub offers: Offers = Offers {},
  pub target: Target = :within(42),
  // Ids up to this one are never given out again, since a tab may still mean someone by them.
  pub readonly retired_id: Int = 0,
} where @readers.size <= max_readers
  // An edit finds its reader or its copy by id, so two that shared one would be mixed up.
  claim every later in 0..@readers.size {
    every earlier in 0..later { @readers[earlier].id != @readers[later].id }
  }
  // allow(slow-guard): Copies are entered one at a time, so there are never many.
  claim every later in 0..@holdings.size {
    every earlier in 0..later { @holdings[earlier].id != @holdings[later].id }
  }

pub Waitlist is Json

pub type QueueSize = Int where 0 <= it <= max_readers

// The readers and the copies get new ids, whichever ones they came with.
pub fn Waitlist.new(
  title: Str = "",
  readers: [Reader] = [],
  holdings: [Holding] = [],
  terms: Terms = Terms {},
  offers: Offers = Offers {},
  target: Target = :within(42),
) -> Waitlist {
  require readers.size <= max_readers

  Waitlist {
    title,
    readers: List.filled_by(readers.size, id => Reader { ..readers[id], id }),
    holdings: List.filled_by(holdings.size, id => Holding { ..holdings[id], id }),
    terms,
    offers,
    target,
  }
}

// A new book's list. It takes its title, readers and copies from `contents`. The terms, the prices
// and the target are the library's, so it takes those from `like`.
pub fn Waitlist.for_new_book(like: Waitlist, contents: Waitlist) -> Waitlist {
  claim result == Waitlist {
    ..like,
    title: contents.title,
    readers: result.readers,
    holdings: result.holdings,
  }

  // The readers and the copies come under ids that nobody has had.
  claim result.readers.size == contents.readers.size
    and result.holdings.size == contents.holdings.size
  claim every place, reader in result.readers {
    reader.name == contents.readers[place].name and reader.id > result.retired_id
  }

  claim every at, holding in result.holdings {
    holding == Holding { ..contents.holdings[at], id: holding.id }
      and holding.id > result.retired_id
  }

  (readers, holdings, first_id) = (contents.readers, contents.holdings, like.highest_id() + 1)
  Waitlist {
    ..like,
    title: contents.title,
    readers: List.filled_by(readers.size, at => Reader { ..readers[at], id: first_id + at }),
    holdings: List.filled_by(holdings.size, at => Holding { ..holdings[at], id: first_id + at }),
  }
}

// A list that replaces an earlier one calls this, so that it gives out none of that one's ids.
pub fn Waitlist.retire_ids_of(edit self, earlier: Waitlist) {
  claim self == Waitlist { ..old self, retired_id: @retired_id }
  claim @retired_id >= earlier.retired_id
  claim every reader in earlier.readers { reader.id <= @retired_id }
  claim every holding in earlier.holdings { holding.id <= @retired_id }

  @retired_id = max(@retired_id, earlier.highest_id())
}

// Whether these differ only in which ids have been retired.
pub spec fn Waitlist.is_same_as(self, other: Waitlist) -> Bool {
  @title == other.title
    and @readers == other.readers
    and @holdings == other.holdings
    and @terms == other.terms
    and @offers == other.offers
    and @target == other.target
}

fn Waitlist.highest_id(self) -> Int {
  reader = @readers.map(one => one.id).max() else 0
  holding = @holdings.map(one => one.id).max() else 0
  max(max(reader, holding), @retired_id)
}

// Puts these people at the back of the queue. If they don't all fit, nobody is added.
pub fn Waitlist.add_readers(edit self, names: [Text]) -> ignorable Bool {
  claim result == (old @readers.size + names.size <= max_readers)
  claim @readers.size == old @readers.size + if result { names.size } else { 0 }

  // Nobody who was waiting loses their place.
  claim every place, reader in old @readers { @readers[place] == reader }

  // The newcomers join in the order given, and nothing else changes.
  claim if result {
    every at, name in names { @readers[old @readers.size + at].name == name }
  }

  claim self == Waitlist { ..old self, readers: @readers }
  claim every place in old @readers.size..@readers.size { @readers[place].id > @retired_id }

  if @readers.size + names.size > max_readers { return false }
  first_id = @highest_id() + 1
  @readers.append(List.filled_by(names.size, at => Reader { id: first_id + at, name: names[at] }))
  true
}

// Adds unnamed readers at the back, or takes readers off it.
pub fn Waitlist.resize_queue(edit self, size: QueueSize) {
  claim self == Waitlist { ..old self, readers: @readers } and @readers.size == size
  claim every place, reader in @readers {
    if place < old @readers.size {
      reader == (old @readers)[place]
    } else {
      reader.name == "" and reader.id > @retired_id
    }
  }

  if size < @readers.size { return @readers.truncate(size) }
  @add_readers(List.filled(size - @readers.size, ""))
}

pub fn Waitlist.rename_reader(edit self, id: Int, name: Str) {
  claim self == Waitlist { ..old self, readers: @readers } and @readers.size == old @readers.size
  claim every place, was in old @readers {
    @readers[place].id == was.id
      and @readers[place].name == if was.id == id { name } else { was.name }
  }

  if edit @readers.first_where(reader => reader.id == id) is some(reader) { reader.name = name }
}

pub fn Waitlist.remove_reader(edit self, id: Int) {
  claim self == Waitlist { ..old self, readers: @readers }
  claim @readers == (old @readers).filter(reader => reader.id != id)

  // Only that reader leaves. Those ahead keep their places, and those behind move up by one.
  claim every place, was in old @readers {
    if was.id == id {
      @readers == (old @readers)[..place] + (old @readers)[place + 1..]
    }
  }

  @readers.retain(reader => reader.id != id)
}

pub fn Waitlist.move_reader(edit self, move: Move<Int>) {
  claim self == Waitlist { ..old self, readers: @readers }

  // Nobody is lost or repeated, and the others stay in their order.
  claim is_permutation(@readers, old @readers)
  claim @readers.filter(reader => reader.id != move.id)
    == (old @readers).filter(reader => reader.id != move.id)

  // The reader lands just ahead of the one they were dropped before, or else at the back.
  claim if (old @readers).any(reader => reader.id == move.id) {
    match move.before {
      none => @readers[@readers.size - 1].id == move.id
      some(next) => if next != move.id and (old @readers).any(reader => reader.id == next) {
        any place in 1..@readers.size {
          @readers[place - 1].id == move.id and @readers[place].id == next
        }
      }
    }
  }

  move.apply(edit @readers, reader => reader.id)
}

// The copy starts out on the shelf. A license starts with as many loans as a new one has.
pub fn Waitlist.add_holding(edit self, is_electronic: Bool) {
  // This is the change that `adding_a_copy_delays_nobody` is about, in promises.stet.
  claim @holdings.size == old @holdings.size + 1
  claim self == Waitlist { ..old self, holdings: @holdings }
  claim @holdings[..@holdings.size - 1] == old @holdings

  claim @holdings[@holdings.size - 1].id > @retired_id
  claim @holdings[@holdings.size - 1].due is none
  claim @holdings[@holdings.size - 1].format
    == if is_electronic { Format.electronic(@offers.license_loans) } else { Format.print }

  id = @highest_id() + 1
  format: Format = if is_electronic { :electronic(@offers.license_loans) } else { :print }
  @holdings.push(Holding { id, format })
}

pub fn Waitlist.remove_holding(edit self, id: Int) {
  claim self == Waitlist { ..old self, holdings: @holdings }
  claim @holdings == (old @holdings).filter(holding => holding.id != id)

  @holdings.retain(holding => holding.id != id)
}

pub fn Waitlist.set_due_date(edit self, id: Int, due: Date?) {
  claim self == Waitlist { ..old self, holdings: @holdings }
    and @holdings.size == old @holdings.size
  claim every at, was in old @holdings {
    @holdings[at] == if was.id == id { Holding { ..was, due } } else { was }
  }

  if edit @holdings.first_where(holding => holding.id == id) is some(holding) { holding.due = due }
}

// A print copy has no count of loans, and stays as it is.
pub fn Waitlist.set_loans_left(edit self, id: Int, loans_left: LoanCount) {
  claim self == Waitlist { ..old self, holdings: @holdings }
    and @holdings.size == old @holdings.size
  claim every at, was in old @holdings {
    @holdings[at]
      == if was.id == id and was.format is not :print {
        Holding { ..was, format: :electronic(loans_left) }
      } else {
        was
      }
  }

  if edit @holdings.first_where(holding => holding.id == id) is some(holding)
      and holding.format is not :print {
    holding.format = :electronic(loans_left)
  }
}

// Whether this copy can go to a reader today. A license returns itself on its due date, but a print
// copy is out until it has been returned.
pub fn Holding.is_free(self, today: Date) -> Bool {
  claim result == match @format {
    :print => @due is none
    :electronic(left) => left > 0 and not (@due is some(due) and today < due)
  }

  :electronic(left) = @format else return @due is none
  left > 0 and (@due else today) <= today
}

// Gives this copy to the first in line. If it can't be lent, nothing changes.
pub fn Waitlist.lend(edit self, id: Int, today: Date) -> ignorable Bool {
  spec due_date = today.plus_days(old @terms.loan_days)
  claim result
    == (old @readers.size > 0
      and (old @holdings).any(holding => holding.id == id and holding.is_free(today))
      and due_date is not none)
  claim result or self == old self

  // Just the first reader leaves, and the others keep their order.
  claim if result { @readers == (old @readers)[1..] }

  // That copy is due after the book's own loan length, and a license has one loan fewer.
  claim every at, was in old @holdings {
    if result and was.id == id {
      @holdings[at].id == id and @holdings[at].due == due_date and match was.format {
        :print => @holdings[at].format is :print
        :electronic(before) => @holdings[at].format is :electronic(left) and left == before - 1
      }
    } else {
      @holdings[at] == was
    }
  }

  claim self == Waitlist { ..old self, readers: @readers, holdings: @holdings }
    and @holdings.size == old @holdings.size

  // Nobody loses their place for a copy that someone else has, or a license that's used up.
  claim every was in old @holdings {
    if was.id == id and @readers != old @readers {
      was.format is not :electronic(0)
        and if was.due is some(due) { was.format is not :print and due <= today }
    }
  }

  claim never panics

  at = @holdings.find_where(holding => holding.id == id) else return false
  if @readers.is_empty() or not @holdings[at].is_free(today) { return false }
  due = today.plus_days(@terms.loan_days) else return false
  _ = @readers.remove(0)
  @holdings[at].due = due
  if @holdings[at].format is :electronic(left) { @holdings[at].format = :electronic(left - 1) }
  true
}
