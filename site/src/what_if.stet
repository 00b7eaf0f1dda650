// Tries any mix of changes on the chart. The saved list isn't touched.
import icons { Icon }
import ./desk
import ./forecast { Extra, Plan, loan_days }
import ./options { Lever, cost }
import ./wall_clock
import ./words

pub view WhatIf() {
  live plan = desk.plan

  <div class="what-if" class.trying={@plan != Plan {}}>
    <div class="levers">
      <b>"What if"</b>
      <Stepper lever={:print_copies} fewer="One print copy fewer" more="One more print copy">
        "+{@plan.print_copies} print"
      </Stepper>
      <Stepper lever={:licenses} fewer="One license fewer" more="One more license">
        "+{@plan.licenses.with_noun("license", "licenses")}"
      </Stepper>
      <Stepper lever={:shorter_loans} fewer="Loans a day shorter" more="Loans a day longer">
        "{loan_days(desk.list.terms, @plan)}-day loans"
      </Stepper>
      if @plan != Plan {} {
        <button class="ghost small" on.click={desk.try_out(Plan {})}>"Reset"</button>
      }
    </div>
    <p role="status">
      if @plan == Plan {} { "Try a change, and watch the queue move up." } else { <Result/> }
    </p>
  </div>
}

view Result() {
  live wait_with_plan = desk.now.wait(desk.plan, desk.place)
  live outcome = words.outcome(wall_clock.today, desk.wait_on_chart_outlook, @wait_with_plan)
  live price = cost(desk.list.offers, desk.plan)

  <span class="result">
    "{desk.name}: {@outcome}"
    if @price > 0 { ", for {words.money(@price, desk.currency)}" }
    "."
  </span>
  if desk.goal.is_met_by(@wait_with_plan) {
    <span class="badge success">"Meets the target"</span>
  } else {
    <span class="badge warning">"Misses the target"</span>
  }
}

view Stepper(lever: Lever, fewer: Str, more: Str, children: view()) {
  // A loan gets shorter as its lever goes up, so its buttons work the other way round.
  live direction = if lever is :shorter_loans { -1 } else { 1 }

  <div class="stepper">
    <button
      class="ghost icon small"
      aria-label={fewer}
      disabled={moved(lever, -@direction) is none}
      on.click={desk.try_out(moved(lever, -@direction) else return)}
    >
      <Icon name={icons.minus}/>
    </button>
    <span>children()</span>
    <button
      class="ghost icon small"
      aria-label={more}
      disabled={moved(lever, @direction) is none}
      on.click={desk.try_out(moved(lever, @direction) else return)}
    >
      <Icon name={icons.plus}/>
    </button>
  </div>
}

// The plan with one lever moved a step, or none if that's past its end.
fn moved(lever: Lever, step: Int) -> Plan? {
  steps = try Extra.of(lever.steps_in(desk.plan) + step)
  if step > 0 and steps > lever.most_steps(desk.list) { return none }
  lever.set_in(desk.plan, steps)
}
