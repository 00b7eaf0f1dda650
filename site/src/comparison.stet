// Sets a target for the chosen reader's wait, and compares the ways to meet it.
import ./date_field { DateField }
import ./desk
import ./option_card { OptionCard }
import ./options { cheaper_purchase, compare }
import ./waitlist { Currency, TargetDays }
import ./wall_clock
import ./words

pub view Comparison() {
  live ways = compare(desk.now, desk.goal)
  live cheaper = cheaper_purchase(desk.list.offers, @ways)

  // The cards' bars share a scale, which goes up to the longest wait on any of them.
  live tallest = max(@ways.flat_map(way => way.rungs).filter_map(rung => rung.wait).max() else 0, 1)

  <section class="panel" aria-labelledby="comparison-title">
    <header>
      <h2 id="comparison-title">"Shorten the wait"</h2>
      <TargetFields/>
    </header>
    <p class="standing" role="status">{standing()}</p>
    <div class="ways">
      for way in @ways {
        <OptionCard option={way} is_cheaper={way.lever == @cheaper} tallest={@tallest}/>
      }
    </div>
    <label class="currency">
      "Prices are in"
      <select value={desk.currency} on.change={desk.set_currency(value)}>
        for currency in Currency.all {
          <option value={currency.name}>{currency.name.upper_ascii()}</option>
        }
      </select>
    </label>
  </section>
}

// Each field shows the same target, and whichever was entered last is the one that's saved.
view TargetFields() {
  <div class="target">
    <label>
      "A turn within"
      <input
        type="number"
        aria-label="Target in days"
        min="0"
        max="9999"
        value={TargetDays.of(desk.goal.days)}
        on.change={if value is some(days) { desk.change(list => list.target = :within(days)) }}
      />
      "days,"
    </label>
    if wall_clock.today.plus_days(desk.goal.days) is some(deadline) {
      <DateField
        caption="or by"
        label="Target date"
        date={deadline}
        on.save={if value is some(date) { desk.change(list => list.target = :by_date(date)) }}
      />
    }
  </div>
}

fn standing() -> Text {
  if desk.goal.days < 0 { return "That date has passed. Choose today or a later one." }
  wait =
    desk.wait_on_chart_outlook else return "{desk.name} has no turn coming without another copy."
  outlook = "on the {desk.outlook.name} outlook"
  if wait > desk.goal.days {
    miss = "{desk.name} misses the target by {words.days(wait - desk.goal.days)} {outlook}."
    return "{miss} Here is what each change would do by itself."
  }

  "{desk.name} already meets the target {outlook}, and so does everyone ahead."
}
