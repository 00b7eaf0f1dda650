// The budget, and the totals of what it would buy.
import ./desk
import ./order { Order }
import ./purse
import ./words

pub view BudgetBar() {
  <div class="budget">
    <label>
      "Budget"
      <span class="input">
        <input
          type="number"
          aria-label="Budget"
          placeholder="No limit"
          min="0"
          max="1000000"
          step="any"
          value={desk.budget}
          on.change={desk.set_budget(value)}
        />
        <span>{desk.currency.name.upper_ascii()}</span>
      </span>
    </label>
    <div class="totals" role="status">
      if purse.recommended is some(order) {
        <Totals order={order}/>
      } else {
        <span class="muted">"Working out what to buy…"</span>
      }
    </div>
  </div>
}

view Totals(order: Order) {
  <dl>
    <div><dt>"Total cost"</dt><dd>{words.money(order.cost, desk.currency)}</dd></div>
    if desk.budget is some(limit) {
      <div><dt>"Budget left"</dt><dd>{words.money(limit - order.cost, desk.currency)}</dd></div>
    }
    <div><dt>"Miss before"</dt><dd>{order.missing_before.with_commas()}</dd></div>
    <div><dt>"Miss after"</dt><dd>{order.missing_after.with_commas()}</dd></div>
  </dl>
}
