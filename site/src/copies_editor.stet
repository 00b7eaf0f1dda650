// Edits the copies that the library owns, and when each is due back.
import icons { Icon }
import widgets/toasts
import ./date_field { DateField }
import ./desk
import ./forecast { days_until }
import ./waitlist { Holding, Waitlist }
import ./wall_clock
import ./words

pub view CopiesEditor() {
  live names = words.owned_copy_names(desk.list)

  <div class="stack">
    if desk.list.holdings.is_empty() {
      <p class="muted">"There are no copies yet. Add each one that the library lends."</p>
    }
    <ul class="copies" tabindex="-1">
      for at, holding in desk.list.holdings {
        <CopyRow holding={holding} name={@names.get(at) else ""}/>
      }
    </ul>
    <div class="adders">
      <button
        aria-label="Add a print copy"
        on.click={desk.change(list => list.add_holding(is_electronic: false))}
      >
        <Icon name={icons.plus}/>"Print copy"
      </button>
      <button
        aria-label="Add a license"
        on.click={desk.change(list => list.add_holding(is_electronic: true))}
      >
        <Icon name={icons.plus}/>"License"
      </button>
    </div>
    <small class="muted">
      "Leave the date blank for a copy that's in. "
      "Lend gives a copy to the first in line, once it's back. "
      "A license is an electronic copy, and its loans left don't include the one it's on now."
    </small>
  </div>
}

view CopyRow(holding: Holding, name: Str) {
  <li class.license={holding.format is not :print}>
    <header>
      <Icon name={if holding.format is :print { icons.book } else { icons.tablet }}/>
      <b>{name}</b>
      <small class="state">{state_of(holding)}</small>
      <button
        class="ghost icon small"
        aria-label="Remove {name}"
        on.click={desk.change(list => list.remove_holding(holding.id))}
      >
        <Icon name={icons.x}/>
      </button>
    </header>
    <div class="fields">
      <DateField
        caption="Due back"
        label="{name}: due back"
        date={holding.due}
        on.save={desk.change(list => list.set_due_date(holding.id, value))}
      />
      if holding.format is :electronic(left) {
        <label>
          "Loans left"
          <input
            type="number"
            aria-label="{name}: loans left"
            min="0"
            max="999"
            value={left}
            on.change={desk.change(list => list.set_loans_left(holding.id, value))}
          />
        </label>
      }
    </div>
    <Circulation holding={holding} name={name}/>
  </li>
}

// A press disables its button, so the group takes the focus.
view Circulation(holding: Holding, name: Str) {
  fn take_back() {
    id = holding.id
    desk.change(list => list.set_due_date(id, none))
    Window.focus("copy-{id}")
  }

  fn lend() {
    if desk.lend(holding.id) is some(before) {
      toasts.show(describe_loan(before, holding.id), kind: :success)
    } else {
      toasts.show("{name} wasn't lent. Another tab may have changed the list.", kind: :warning)
    }

    Window.focus("copy-{holding.id}")
  }

  <div id="copy-{holding.id}" class="circulation" role="group" aria-label={name} tabindex="-1">
    <button
      class="small"
      aria-label="Returned {name}"
      disabled={holding.due is none}
      on.click={take_back()}
    >
      "Returned"
    </button>
    <button
      class="small"
      aria-label="Lend {name}"
      disabled={desk.list.readers.is_empty() or not holding.is_free(wall_clock.today)}
      on.click={lend()}
    >
      "Lend"
    </button>
  </div>
}

// The list is as it was before the loan, while the reader was still in it.
fn describe_loan(list: Waitlist, id: Int) -> Text {
  at = list.holdings.find_where(holding => holding.id == id) else panic("that copy was lent")
  due = words.date(wall_clock.today, list.terms.loan_days)
  "{words.owned_copy_names(list)[at]} is lent to {words.name_at(list.readers, 0)}, due {due}."
}

fn state_of(holding: Holding) -> Text {
  days = holding.due.map(due => days_until(wall_clock.today, due))
  if days is some(ahead) and ahead >= 0 { return "due {words.in_days(ahead)}" }
  match (holding.format, days) {
    (:print, some(behind)) => "{words.days(-behind)} overdue"
    (:print, none) => "on the shelf"
    (:electronic(0), _) => "expired"
    (:electronic(_), _) => "available"
  }
}
