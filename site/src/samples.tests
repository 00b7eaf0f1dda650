// Values that several files of tests share.
import time { Date }
import ./waitlist { Holding, LoanCount, Reader }

pub const today: Date = Date.of(2027, 1, 8) else panic("that's a real date")

pub fn in_days(days: Int) -> Date { today.plus_days(days) else panic("the date is out of range") }

pub fn queue_of(size: Size) -> List<Reader> { List.filled_by(size, id => Reader { id }) }

pub fn print_copy(due_in: Int) -> Holding {
  Holding { id: 0, format: :print, due: in_days(due_in) }
}

pub fn license(due_in: Int, loans_left: LoanCount) -> Holding {
  Holding { id: 0, format: :electronic(loans_left), due: in_days(due_in) }
}
