// Today's date, where the device is.
import locale
import time { Date }

pub var today = read_date()

// `today` can be a minute behind at midnight. After this, it isn't.
pub fn catch_up() {
  date = read_date()
  if date != @today { @today = date }
}

fn read_date() -> Date {
  locale.local_date(Clock.now()) else panic("the clock is out of range")
}

// A desk may leave the page open overnight.
task follow_the_date {
  loop {
    await sleep(1m)
    catch_up()
  }
}
