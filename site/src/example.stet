// The list that a first visit opens with, so that there's something to try.
import time { Date }
import ./library { Library }
import ./waitlist { Holding, Reader, Waitlist }
import ./wall_clock

const names: List<Text> = [
  "Amara", "Ben", "Chloe", "Dev", "Elena", "Farid", "Grace",
  "Hugo", "Ines", "Jonas", "Kofi", "Lena", "Mateo", "Nadia",
]

// Its due dates count from the day that the page was opened, and stay put overnight.
pub var at_start = Library(list_on(wall_clock.today))

// The example as this tab last showed it. Nothing in that was entered by anyone.
pub var last_shown = @at_start

pub fn mark_as_shown(all: Library) { @last_shown = all }

// Whether the library is still just the example that was shown. The budget is no part of that.
pub fn is_untouched(all: Library, shown: Library) -> Bool {
  all.books == shown.books and all.currency == shown.currency
}

pub fn list_on(today: Date) -> Waitlist {
  Waitlist(
    title: "The Left Hand of Darkness",
    readers: List.filled_by(names.size, id => Reader { id, name: names[id] }),
    holdings: [
      Holding { id: 0, format: :print, due: today.plus_days(2) },
      Holding { id: 1, format: :print, due: today.plus_days(9) },
      Holding { id: 2, format: :print, due: today.plus_days(17) },
      Holding { id: 3, format: :electronic(2), due: today.plus_days(7) },
    ],
  )
}
