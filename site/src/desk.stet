// The page's state: the list, today's date, and whose turn is being asked about.
import locale
import time { Date }
import ./example { example }
import ./forecast { Outlook, Plan, Situation }
import ./waitlist { Waitlist }

// A chosen reader stays chosen as the queue moves.
type Choice = last_in_line | reader(id: Int) | newcomer

pub var today = read_date()
pub var list = example(read_date())
pub var outlook = Outlook.typical
pub var plan = Plan {}
var choice = Choice.last_in_line

pub live now = Situation { list: @list, today: @today, outlook: @outlook }

// The place after the last reader stands for someone who joins today.
pub live place: Size = match @choice {
  :reader(id) if @list.readers.find_where(reader => reader.id == id) is some(found) => found
  :newcomer => @list.readers.size
  else => max(@list.readers.size - 1, 0)
}

pub fn change(make_change: pure fn(edit Waitlist)) { make_change(edit @list) }

pub fn choose(place: Size) {
  @choice = if @list.readers.get(place) is some(reader) { :reader(reader.id) } else { :newcomer }
}

pub fn set_outlook(chosen: Outlook) { @outlook = chosen }

fn read_date() -> Date {
  locale.local_date(Clock.now()) else panic("the clock is out of range")
}

// A desk may leave the page open overnight.
task follow_the_date {
  loop {
    await sleep(1m)
    @today = read_date()
  }
}
