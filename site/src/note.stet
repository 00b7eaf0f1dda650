// A note for a librarian to send to a reader. It names nobody.
import ./forecast { Situation }
import ./words

pub fn note_for(now: Situation, place: Size) -> Text {
  you = if place < now.list.readers.size { "you're" } else { "you'd be" }
  book = if now.list.title.is_blank() { "this book" } else { "“{now.list.title}”" }
  caution = if now.long_overdue() is none { "" } else { " A copy is overdue, so it may be later." }
  opening = "As of {words.date(now.today, 0)}, {you} {words.ordinal(place)} in line for {book}."
  "{opening} {prospects(now, place)}{caution}"
}

fn prospects(now: Situation, place: Size) -> Text {
  no_date = "We can't give you a date until the library has another copy."
  early = now.wait_on(:early, place) else return no_date
  typical = now.wait_on(:typical, place) else return no_date
  late = now.wait_on(:late, place) else return no_date

  expected = "We expect a copy to be ready around {words.date(now.today, typical)}."
  if early == late { return expected }
  range = "from {words.date(now.today, early)} to {words.date(now.today, late)}"
  "{expected} Depending on when others return it, that could be any time {range}."
}
