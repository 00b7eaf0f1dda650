import extra/sortable/moves { Place }
import ./samples { in_days, license, print_copy, queue_of, today }

// With so few ids, edits often name the same reader or copy, or one that has gone.
type Id = Int where 0 <= it <= 4

type Edit =
  | add_readers(List<Text>)
  | resize(QueueSize)
  | rename(Id, Text)
  | remove_reader(Id)
  | move_reader(Id, before: Id?, to: Id)
  | add_holding(is_electronic: Bool)
  | remove_holding(Id)
  | set_due_date(Id, Date?)
  | set_loans_left(Id, LoanCount)
  | lend(Id, Date)

type Edits = List<Edit> where it.size <= 12

// The claims say nothing of an edit that panics. And a list that couldn't be read back would be
// lost at the next reload.
test "any edits leave a list that reads back as it was saved" (edits: Edits) {
  var list = Waitlist()
  for step in edits {
    match step {
      :add_readers(names) => list.add_readers(names)
      :resize(size) => list.resize_queue(size)
      :rename(id, name) => list.rename_reader(id, name)
      :remove_reader(id) => list.remove_reader(id)
      :move_reader(id, before, index) => {
        place = Place { list: 0, index }
        list.move_reader(Move { id, from: place, to: place, before })
      }
      :add_holding(is_electronic) => list.add_holding(is_electronic)
      :remove_holding(id) => list.remove_holding(id)
      :set_due_date(id, due) => list.set_due_date(id, due)
      :set_loans_left(id, left) => list.set_loans_left(id, left)
      :lend(id, day) => list.lend(id, day)
    }
  }

  expect json.try_decode<Waitlist>(json.encode(list)) == list
}

test "any terms, prices and target read back as they were saved" (
  terms: Terms,
  offers: Offers,
  target: Target,
) {
  list = Waitlist(terms: terms, offers: offers, target: target)
  expect json.try_decode<Waitlist>(json.encode(list)) == list
}

test "the queue takes its 500th reader, but no more" {
  var list = Waitlist()
  list.resize_queue(499)
  expect not list.add_readers(["Pia", "Quinn"]) and list.readers.size == 499
  expect list.add_readers(["Pia"]) and list.readers[499].name == "Pia"
}

test "a copy that's in is lent once, and so is a license from its due date on" {
  (holding, format) = each(
    (Holding { id: 0, format: :print }, Format.print),
    (Holding { id: 0, format: :electronic(2) }, Format.electronic(1)),
    (license(0, 2), Format.electronic(1)),
    (license(-30, 1), Format.electronic(0)),
  )
  var list = Waitlist(readers: queue_of(3), holdings: [holding])
  expect list.lend(0, today) and not list.lend(0, today)
  expect list.readers.map(reader => reader.id) == [1, 2]
  expect list.holdings == [Holding { id: 0, format, due: in_days(21) }]
}

test "a copy that's out isn't lent, and nor is a license with no loans left" {
  holding = each(
    print_copy(1),
    print_copy(0),
    print_copy(-30),
    license(1, 2),
    license(-1, 0),
    Holding { id: 0, format: :electronic(0) },
  )
  before = Waitlist(readers: queue_of(3), holdings: [holding])
  var list = copy before
  expect not list.lend(0, today) and list == before
}

test "a loan that would end after the calendar does is refused" {
  var list = Waitlist(readers: queue_of(1), holdings: [Holding { id: 0, format: :print }])
  expect not list.lend(0, Date.of(9999, 12, 31) else panic("that's a real date"))
  expect list.readers.size == 1
}
