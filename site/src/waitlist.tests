import extra/sortable/moves { Place }

// With so few ids, edits often name the same reader or copy, or one that has gone.
type Id = Int where 0 <= it <= 4

type Edit =
  | add_readers(List<Text>)
  | resize(QueueSize)
  | rename(Id, Text)
  | remove_reader(Id)
  | move_reader(Id, before: Id?, to: Id)
  | add_holding(is_electronic: Bool)
  | remove_holding(Id)
  | set_due_date(Id, Date?)
  | set_loans_left(Id, LoanCount)

type Edits = List<Edit> where it.size <= 12

// The claims say nothing of an edit that panics. And a list that couldn't be read back would be
// lost at the next reload.
test "any edits leave a list that reads back as it was saved" (edits: Edits) {
  var list = Waitlist()
  for step in edits {
    match step {
      :add_readers(names) => list.add_readers(names)
      :resize(size) => list.resize_queue(size)
      :rename(id, name) => list.rename_reader(id, name)
      :remove_reader(id) => list.remove_reader(id)
      :move_reader(id, before, index) => {
        place = Place { list: 0, index }
        list.move_reader(Move { id, from: place, to: place, before })
      }
      :add_holding(is_electronic) => list.add_holding(is_electronic)
      :remove_holding(id) => list.remove_holding(id)
      :set_due_date(id, due) => list.set_due_date(id, due)
      :set_loans_left(id, left) => list.set_loans_left(id, left)
    }
  }

  expect json.try_decode<Waitlist>(json.encode(list)) == list
}

test "any terms, prices and target read back as they were saved" (
  terms: Terms,
  offers: Offers,
  target: Target,
) {
  list = Waitlist(terms: terms, offers: offers, target: target)
  expect json.try_decode<Waitlist>(json.encode(list)) == list
}

test "the queue takes its 500th reader, but no more" {
  var list = Waitlist()
  list.resize_queue(499)
  expect not list.add_readers(["Pia", "Quinn"]) and list.readers.size == 499
  expect list.add_readers(["Pia"]) and list.readers[499].name == "Pia"
}
