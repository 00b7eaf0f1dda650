// How the page names things, and puts places, waits and dates into words.
import locale
import messages { DateStyle }
import time { Date }
import ./forecast { Plan }
import ./library { Book }
import ./waitlist { Currency, Format, Price, Reader, Waitlist }

// Place 0 is "1st".
pub fn ordinal(place: Size) -> Text {
  number = place + 1
  if number % 100 is 11..=13 { return "{number}th" }
  match number % 10 {
    1 => "{number}st"
    2 => "{number}nd"
    3 => "{number}rd"
    else => "{number}th"
  }
}

expect [0, 1, 2, 3, 10, 12, 20, 111].map(place => ordinal(place)).join(" ")
  == "1st 2nd 3rd 4th 11th 13th 21st 112th"

pub fn name_at(readers: [Reader], place: Size) -> Text {
  reader = readers.get(place) else return "A new reader"
  if reader.name.is_blank() { "Reader {place + 1}" } else { reader.name }
}

// A title that wouldn't tell its book from the others is given with its place.
pub fn title_at(books: [Book], at: Size) -> Text {
  title = books[at].list.title
  if title.is_blank() { return "Untitled (book {at + 1})" }
  if books.count(book => book.list.title == title) > 1 { "{title} (book {at + 1})" } else { title }
}

// Copies are numbered within their format, as in "Print 2" and "License 1".
pub fn copy_names(formats: [Format]) -> List<Text> {
  claim result.size == formats.size
  claim every at, format in formats {
    result[at]
      == if format is :print {
        "Print {formats[..at].count(other => other is :print) + 1}"
      } else {
        "License {formats[..at].count(other => other is not :print) + 1}"
      }
  }

  var printed = 0, licensed = 0, names = List<Text>()
  for format in formats {
    if format is :print { printed += 1 } else { licensed += 1 }
    names.push(if format is :print { "Print {printed}" } else { "License {licensed}" })
  }

  names
}

// The names of the copies that the library owns. Any that a plan would buy come after these.
pub fn owned_copy_names(list: Waitlist) -> List<Text> {
  copy_names(list.holdings.map(holding => holding.format))
}

pub fn days(count: Int) -> Text { count.with_noun("day", "days") }

pub fn in_days(wait: Int) -> Text {
  match wait {
    0 => "today"
    1 => "tomorrow"
    else => "in {days(wait)}"
  }
}

pub fn date(today: Date, day: Int, style: DateStyle = :medium) -> Text {
  locale.date(today.plus_days(day) else return "after 9999", style)
}

pub fn money(amount: Price, currency: Currency) -> Text {
  locale.money(
    amount,
    currency.name.upper_ascii(),
    decimals: if amount.units % 100 == 0 { 0 } else { 2 },
  )
}

// What a plan buys, as in "2 print copies and 1 license".
pub fn purchases(plan: Plan) -> Text {
  print_copies = plan.print_copies.with_noun("print copy", "print copies")
  licenses = plan.licenses.with_noun("license", "licenses")
  match (plan.print_copies, plan.licenses) {
    (0, 0) => "Nothing"
    (_, 0) => print_copies
    (0, _) => licenses
    else => "{print_copies} and {licenses}"
  }
}

// Says where a change leaves a reader, as in "Apr 8, 2027, 60 days sooner".
pub fn outcome(today: Date, before: Int?, after: Int?) -> Text {
  wait = after else return "still no turn"
  when = date(today, wait)
  earlier_wait = before else return "{when}, instead of never"
  if wait == earlier_wait {
    "{when}, no sooner"
  } else {
    "{when}, {days(earlier_wait - wait)} sooner"
  }
}
