// One way to shorten the wait: how much of it the target takes, and what it's assumed to cost.
import icons { Icon }
import ./desk
import ./forecast { Extra, Plan, loan_days }
import ./ladder { amount_label, rungs_to_draw, wait_label }
import ./options { Lever, Option, cost }
import ./setting { Setting }
import ./wall_clock
import ./words

pub view OptionCard(option: Option, is_cheaper: Bool, tallest: Int) {
  <article class="option {option.lever.name}" aria-label={title(option.lever)}>
    <h3>
      match option.lever {
        :print_copies => <Icon name={icons.book}/>
        :licenses => <Icon name={icons.tablet}/>
        :shorter_loans => <Icon name={icons.hourglass}/>
      }
      {title(option.lever)}
    </h3>
    <div>
      <Verdict option={option} is_cheaper={is_cheaper}/>
    </div>
    <Ladder option={option} tallest={tallest}/>
    <div class="settings"><Settings lever={option.lever}/></div>
  </article>
}

table title(lever: Lever) -> Str {
  :print_copies  => "Buy print copies"
  :licenses      => "Buy licenses"
  :shorter_loans => "Shorten loans"
}

view Verdict(option: Option, is_cheaper: Bool) {
  match option.needed {
    some(0) => <p class="amount muted">"Not needed"</p>
    some(steps) => {
      plan = option.lever.alone(steps)
      <p class="amount">{amount(option.lever, steps)}</p>
      <p class="price">
        if option.lever is :shorter_loans {
          "Free, but less time to read"
        } else {
          {words.money(cost(desk.list.offers, plan), desk.currency)}
        }
        if is_cheaper { <span class="badge success">"Cheaper to buy"</span> }
      </p>
      <p class="outcome">{outcome(plan)}</p>
      <button
        class="small"
        aria-label="Show on the chart: {amount(option.lever, steps)}"
        on.click={show_on_chart(plan)}
      >
        "Show on the chart"
      </button>
    }
    none => {
      <p class="amount muted">"Not enough"</p>
      <p class="outcome">{shortfall(option)}</p>
    }
  }
}

fn outcome(plan: Plan) -> Text {
  words.outcome(wall_clock.today, desk.wait_on_chart_outlook, desk.now.wait(plan, desk.place))
}

fn show_on_chart(plan: Plan) {
  desk.try_out(plan)
  Window.scroll_to("timeline")
}

fn amount(lever: Lever, steps: Extra) -> Text {
  match lever {
    :print_copies => steps.with_noun("more copy", "more copies")
    :licenses => steps.with_noun("more license", "more licenses")
    :shorter_loans => "{loan_days(desk.list.terms, lever.alone(steps))}-day loans"
  }
}

// Licenses work at once, so only a date that has passed is beyond them.
fn shortfall(option: Option) -> Text {
  if desk.goal.days < 0 { return "Nothing can meet a date that has passed." }
  if option.lever is :print_copies {
    return "New copies take {words.days(desk.list.offers.delivery_days)} to arrive."
  }

  best = option.rungs.last() else panic("a ladder always has a rung")
  wait = best.wait else return "There aren't enough loans left, however short they are."
  if best.steps == 0 { return "Loans are already as short as you allow." }
  "Even {amount(option.lever, best.steps)} leave a wait of {words.days(wait)}."
}

// A bar for the wait at each amount that there's room for, with a line across them at the target.
view Ladder(option: Option, tallest: Int) {
  fn height(days: Int) -> F64 { F64(days) * 100.0 / F64(tallest) }

  <figure>
    <div class="ladder">
      for rung in rungs_to_draw(option, desk.list.terms) key rung.steps {
        <div
          class="rung"
          class.meets={desk.goal.is_met_by(rung.wait)}
          class.needed={rung.steps == option.needed}
          class.never={rung.wait is none}
          style.height="{height(rung.wait else tallest)}%"
        >
          <span class="wait">{wait_label(rung.wait)}</span>
          <span class="steps">{amount_label(option.lever, rung.steps, desk.list.terms)}</span>
        </div>
      }
      if 0 <= desk.goal.days <= tallest {
        <div class="line" style.bottom="{height(desk.goal.days)}%"></div>
      }
    </div>
    <figcaption>
      match option.lever {
        :print_copies => "Days of waiting, by copies added"
        :licenses => "Days of waiting, by licenses added"
        :shorter_loans => "Days of waiting, by loan length"
      }
    </figcaption>
  </figure>
}

view Settings(lever: Lever) {
  live offers = desk.list.offers
  live currency = desk.currency.name.upper_ascii()

  match lever {
    :print_copies => {
      <Setting
        label="Price of a copy"
        unit={@currency}
        min="0"
        max="100000"
        step="any"
        value={@offers.print_price}
        on.change={desk.change(list => list.offers.print_price = value)}
      />
      <Setting
        label="Delivery takes"
        unit="days"
        min="0"
        max="365"
        value={@offers.delivery_days}
        on.change={desk.change(list => list.offers.delivery_days = value)}
      />
    }
    :licenses => {
      <Setting
        label="Price of a license"
        unit={@currency}
        min="0"
        max="100000"
        step="any"
        value={@offers.license_price}
        on.change={desk.change(list => list.offers.license_price = value)}
      />
      <Setting
        label="Expires after"
        unit="loans"
        min="1"
        max="999"
        value={@offers.license_loans}
        on.change={desk.change(list => list.offers.license_loans = value)}
      />
    }
    :shorter_loans => {
      <Setting
        label="No shorter than"
        unit="days"
        min="1"
        max="365"
        value={@offers.shortest_loan}
        on.change={desk.change(list => list.offers.shortest_loan = value)}
      />
      <small class="muted">"Loans that are out now keep their due dates."</small>
    }
  }
}
