// Compares the three ways to shorten a wait, each one taken by itself.
import ./forecast { Extra, Plan, Situation, days_until }
import ./schedule { count_served }
import ./waitlist { Offers, Price, Waitlist }

// A step of a lever is one more copy, or one day off the loan.
pub type Lever = print_copies | licenses | shorter_loans

// The reader at this place should wait no more than this many days.
pub data Goal { place: Size, days: Int }

// Where one amount of a lever leaves the reader.
pub data Rung { steps: Extra, wait: Int? }

pub data Option {
  key lever: Lever,
  // The fewest steps that meet the goal, or none if the lever can't.
  needed: Extra?,
  // A few amounts to compare, from none upward. The one that's needed is among them.
  rungs: List<Rung>,
}

pub fn goal_for(now: Situation, place: Size) -> Goal {
  claim result.place == place
  claim match now.list.target {
    :within(days) => result.days == days
    :by_date(date) => now.today.day_number() + result.days == date.day_number()
  }

  match now.list.target {
    :within(days) => Goal { place, days }
    :by_date(date) => Goal { place, days: days_until(now.today, date) }
  }
}

pub fn Goal.is_met_by(self, wait: Int?) -> Bool {
  // A turn on the target's own day meets it, and one that never comes doesn't.
  claim if wait is some(days) { result == not (days > @days) } else { not result }

  wait is some(days) and days <= @days
}

pub fn Lever.steps_in(self, plan: Plan) -> Size {
  match self {
    :print_copies => plan.print_copies
    :licenses => plan.licenses
    :shorter_loans => plan.days_cut
  }
}

pub fn Lever.set_in(self, plan: Plan, steps: Extra) -> Plan {
  claim every lever: Lever {
    lever.steps_in(result) == if lever == self { steps } else { lever.steps_in(plan) }
  }

  match self {
    :print_copies => Plan { ..plan, print_copies: steps }
    :licenses => Plan { ..plan, licenses: steps }
    :shorter_loans => Plan { ..plan, days_cut: steps }
  }
}

pub fn Lever.alone(self, steps: Extra) -> Plan {
  claim result.print_copies == if self is :print_copies { steps } else { 0 }
  claim result.licenses == if self is :licenses { steps } else { 0 }
  claim result.days_cut == if self is :shorter_loans { steps } else { 0 }

  @set_in(Plan {}, steps)
}

// Copies stop at one for each reader, and loans at the shortest that the library allows.
pub fn Lever.most_steps(self, list: Waitlist) -> Extra {
  claim if self is :shorter_loans {
    list.terms.loan_days - result == min(list.terms.loan_days, list.offers.shortest_loan)
  } else {
    result == list.readers.size + 1
  }

  if self is :shorter_loans {
    return max(list.terms.loan_days - list.offers.shortest_loan, 0)
  }

  list.readers.size + 1
}

pub fn cost(offers: Offers, plan: Plan) -> Price {
  // It's exact to the cent, and shorter loans are free.
  claim result.units
    == offers.print_price.units * plan.print_copies + offers.license_price.units * plan.licenses

  offers.print_price * plan.print_copies + offers.license_price * plan.licenses
}

pub fn fewest_steps(now: Situation, lever: Lever, goal: Goal) -> Extra? {
  require goal.place <= now.list.readers.size

  // The library is never told to buy something that leaves the reader waiting too long.
  claim if result is some(steps) {
    steps <= lever.most_steps(now.list)
      and now.wait(lever.alone(steps), goal.place) is some(days)
      and days <= goal.days
  }

  // Nor is it told to buy more than it needs, or that a lever can't do what it can.
  claim every steps: Extra {
    if steps <= lever.most_steps(now.list)
        and goal.is_met_by(now.wait(lever.alone(steps), goal.place)) {
      result is some(fewest) and fewest <= steps
    }
  }

  for steps in 0..=lever.most_steps(now.list) {
    if count_served(now.supplies(lever.alone(steps)), goal.days) > goal.place { return steps }
  }

  none
}

pub fn compare(now: Situation, goal: Goal) -> List<Option> {
  require goal.place <= now.list.readers.size

  // Each lever has one card, whose number is the fewest steps that meet the goal.
  claim result.size == Lever.all.size
  claim every at, option in result {
    option.lever == Lever.all[at] and option.needed == fewest_steps(now, option.lever, goal)
  }

  claim every option in result { has_true_rungs(now, goal, option) }

  claim terminates

  Lever.all.map(lever => {
    needed = fewest_steps(now, lever, goal)
    most = lever.most_steps(now.list)
    top = if lever is :shorter_loans { most } else { min(max((needed else 0) + 1, 5), most) }
    rungs = amounts_up_to(top, needed else 0)
      .map(steps => Rung { steps, wait: now.wait(lever.alone(steps), goal.place) })
    Option { lever, needed, rungs }
  })
}

// The rungs rise from no change, by way of the amount that's needed, and each has its real wait.
// Those for shorter loans go all the way to the shortest, which the card quotes if it falls short.
pub spec fn has_true_rungs(now: Situation, goal: Goal, option: Option) -> Bool {
  (lever, rungs) = (option.lever, option.rungs)
  rungs.size >= 1
    and rungs[0].steps == 0
    and is_rising(rungs)
    and (if option.needed is some(needed) {
      any rung in rungs { rung.steps == needed }
    })
    and (if lever is :shorter_loans { rungs[rungs.size - 1].steps == lever.most_steps(now.list) })
    and every rung in rungs {
      rung.steps <= lever.most_steps(now.list)
        and rung.wait == now.wait(lever.alone(rung.steps), goal.place)
    }
}

pub spec fn is_rising(rungs: [Rung]) -> Bool {
  every later in 0..rungs.size {
    every earlier in 0..later { rungs[earlier].steps < rungs[later].steps }
  }
}

// At most eight amounts, which are evenly spaced apart from `top` and `needed`.
fn amounts_up_to(top: Extra, needed: Extra) -> List<Extra> {
  require needed <= top
  claim 1 <= result.size <= 8
  claim result[0] == 0 and result.has(needed) and result[result.size - 1] == top
  claim every later in 0..result.size {
    every earlier in 0..later { result[earlier] < result[later] }
  }

  var amounts: List<Extra> = [top]
  stride = max(top.ceil_div(6), 1)
  for steps in 0..top by stride {
    invariant 1 <= amounts.size <= 7 and amounts[0] == top and steps == (amounts.size - 1) * stride
    invariant every at in 1..amounts.size { amounts[at] == (at - 1) * stride and amounts[at] < top }

    amounts.push(steps)
  }

  if not amounts.has(needed) { amounts.push(needed) }
  amounts.sorted()
}

// Which kind of copy meets the goal for less. It's none unless both can, and their costs differ.
pub fn cheaper_purchase(offers: Offers, options: [Option]) -> Lever? {
  costs = options
    .filter(option => option.lever != :shorter_loans)
    .filter_map(option => option.needed.map(steps => cost(offers, option.lever.alone(steps))))
  [in_print, licensed] = costs else return none
  if in_print == licensed { return none }
  if in_print < licensed { :print_copies } else { :licenses }
}
