// Lays out the chart of loans. Positions are in days from today, and the view scales them.
import time { Date }
import ./forecast { Outlook, Plan, Situation, days_until, pickup_days, slip }
import ./schedule { Loan }
import ./timetable { days_late, each_copy_is_as_entered, first_free_day, format_in, lane_count }
import ./waitlist { Format }
import ./words { copy_names }

// Each copy has a lane.
pub data Lane {
  name: Text,
  format: Format,
  // A new copy is one that the plan would buy.
  is_new: Bool,
  // Until this day it's with its present borrower, or else on order.
  free_on: Int,
  // The day on which a license ends its last loan, if the queue uses it up.
  expires_on: Int?,
}

// A bar is one reader's loan. It begins on the hold shelf, and may end overdue.
pub data Bar { place: Size, lane: Size, from: Int, to: Int, pickup_days: Int, late_days: Int }

pub data Chart {
  lanes: List<Lane>,
  bars: List<Bar>,
  // How many days it covers.
  span: Int,
  // The fewest pixels across at which each bar has room for its number.
  least_width: Int,
}

pub data Tick { key day: Int, marks: Period }
pub type Period = week | month | year(Int)

const shortest_span = 28
const bar_pixels = 52
const tick_pixels = 64
const narrowest = 480
const widest = 30_000

// Draws the loans of the first `readers` places.
pub fn lay_out(now: Situation, plan: Plan, readers: Size) -> Chart {
  // The bars are the loans that the dates come from, so all that's proved of those is true of them.
  spec loans = now.loans(plan)
  claim result.bars.size == min(readers, loans.size)
  claim every place, bar in result.bars {
    bar.place == place
      and bar.lane == loans[place].lane
      and bar.from == loans[place].from
      and bar.to == loans[place].to
  }

  // Only a print loan has days on the hold shelf or overdue.
  claim every bar in result.bars {
    if format_in(now, plan, bar.lane) is :print {
      bar.pickup_days == now.list.terms.pickup_days
        and bar.late_days == max(days_late(now.list.terms, now.outlook, :print), 0)
    } else {
      bar.pickup_days == 0 and bar.late_days == 0
    }
  }

  // Each copy has its own lane.
  claim result.lanes.size == lane_count(now, plan)
  claim every at, lane in result.lanes {
    is_lane_of(now, plan, at, lane) and has_true_expiry(lane, at, result.bars)
  }

  // No bar falls off the chart, covers the present loan, or is all pickup and lateness.
  claim every bar in result.bars {
    bar.lane < result.lanes.size
      and 0 <= result.lanes[bar.lane].free_on <= bar.from
      and bar.from + bar.pickup_days + bar.late_days < bar.to <= result.span
  }

  // The scale also has room for the other outlooks, whose dates are shaded on this one.
  claim every outlook: Outlook {
    ends_by(now.seen_as(outlook).loans(plan), readers, result.span)
  }

  // No bar hides another.
  claim every later, bar in result.bars {
    every earlier in result.bars[..later] { earlier.lane != bar.lane or earlier.to <= bar.from }
  }

  claim terminates

  formats = now.formats(plan)
  var bars = List<Bar>()
  for place, loan in now.loans(plan) {
    if place >= readers { break }
    format = formats[loan.lane]

    // However long its pickup and its lateness, a loan has a day with the reader.
    prove pickup_days(now.list.terms, format) + max(slip(now.list.terms, now.outlook, format), 0)
      < loan.to - loan.from
    bars.push(Bar {
      place,
      lane: loan.lane,
      from: loan.from,
      to: loan.to,
      pickup_days: pickup_days(now.list.terms, format),
      late_days: max(slip(now.list.terms, now.outlook, format), 0),
    })
  }

  lanes = lanes_for(now, plan, bars)
  span = max(last_day(now, plan, readers), last_day(now, Plan {}, readers)) * 21 / 20
  shortest_bar = bars.map(bar => bar.to - bar.from).min() else span
  Chart {
    lanes,
    bars,
    span,
    least_width: (span * bar_pixels / shortest_bar).clamp(narrowest, widest),
  }
}

spec fn is_lane_of(now: Situation, plan: Plan, at: Size, lane: Lane) -> Bool {
  lane.format == format_in(now, plan, at)
    and copy_names(now.formats(plan)).get(at) == lane.name
    and lane.free_on == first_free_day(now, plan, at)
    and lane.is_new == (at >= now.list.holdings.size)
}

// A license is marked as expired just when its bars use up its loans, and where the last one ends.
spec fn has_true_expiry(lane: Lane, at: Size, bars: [Bar]) -> Bool {
  own = bars.filter(bar => bar.lane == at)
  if lane.format is :electronic(allowed) and own.size == allowed {
    lane.expires_on == some(if allowed == 0 { lane.free_on } else { own[allowed - 1].to })
  } else {
    lane.expires_on is none
  }
}

fn lanes_for(now: Situation, plan: Plan, bars: [Bar]) -> List<Lane> {
  claim result.size == lane_count(now, plan)
  claim every at, lane in result {
    is_lane_of(now, plan, at, lane) and has_true_expiry(lane, at, bars)
  }

  proof each_copy_is_as_entered(now, plan)
  (formats, supplies) = (now.formats(plan), now.supplies(plan))
  names = copy_names(formats)
  List.filled_by(formats.size, at => {
    (format, free_on) = (formats[at], supplies[at].free_on)
    own = bars.filter(bar => bar.lane == at)
    is_used_up = format is :electronic(allowed) and own.size == allowed
    expires_on: Int? = if is_used_up { own.last()?.to else free_on } else { none }
    Lane { name: names[at], format, is_new: at >= now.list.holdings.size, free_on, expires_on }
  })
}

// The scale covers all three outlooks, so that it holds still while a person compares them.
fn last_day(now: Situation, plan: Plan, readers: Size) -> Int {
  claim result >= shortest_span
  claim every outlook: Outlook { ends_by(now.seen_as(outlook).loans(plan), readers, result) }

  var day = shortest_span
  for at, outlook in Outlook.all {
    invariant every done in Outlook.all[..at] {
      ends_by(now.seen_as(done).loans(plan), readers, day)
    }

    spec before = day
    for supply in now.seen_as(outlook).supplies(plan) { day = max(day, supply.free_on) }
    for place, loan in now.seen_as(outlook).loans(plan) {
      invariant day >= before
        and ends_by(now.seen_as(outlook).loans(plan), min(place, readers), day)

      if place < readers { day = max(day, loan.to) }
    }
  }

  day
}

spec fn ends_by(loans: [Loan], readers: Int, day: Int) -> Bool {
  every place, loan in loans { place >= readers or loan.to <= day }
}

// Marks Mondays on a short chart, and otherwise as many firsts of the month as there's room for.
pub fn Chart.ticks(self, today: Date) -> List<Tick> {
  least_gap = (tick_pixels * @span).ceil_div(@least_width)
  all = if least_gap <= 7 and @span <= 120 {
    mondays(today, @span)
  } else {
    firsts(today, @span, least_gap)
  }

  // The label "Today" is at the left edge, and the last label has to fit before the right one.
  all.filter(tick => least_gap * 3 / 4 <= tick.day <= @span - least_gap / 2)
}

fn mondays(today: Date, span: Int) -> List<Tick> {
  var ticks = List<Tick>()
  for day in days_until(today, today.monday())..=span by 7 {
    ticks.push(Tick { day, marks: :week })
  }

  ticks
}

fn firsts(today: Date, span: Int, least_gap: Int) -> List<Tick> {
  months =
    [1, 2, 3, 6].first_where(count => count * 30 >= least_gap) else least_gap.ceil_div(365) * 12
  var ticks = List<Tick>(), date = Date.of(today.year, 1, 1)
  while date is some(first) and days_until(today, first) <= span {
    ticks.push(Tick {
      day: days_until(today, first),
      marks: if first.month == 1 { :year(first.year) } else { :month },
    })

    date = first.plus_months(months)
  }

  ticks
}
