// Edits how long loans are, and how readers treat their due dates.
import ./desk
import ./forecast { Outlook, slip }
import ./setting { Setting }
import ./words

pub view TermsEditor() {
  live terms = desk.list.terms

  <div class="stack">
    <Setting
      label="Loan length"
      hint="For print and electronic copies alike."
      unit="days"
      min="1"
      max="365"
      value={@terms.loan_days}
      on.change={desk.change(list => list.terms.loan_days = value)}
    />
    <Setting
      label="Typical lateness"
      hint="How long after its due date a print copy comes back."
      unit="days"
      min="0"
      max="365"
      value={@terms.lateness}
      on.change={desk.change(list => list.terms.lateness = value)}
    />
    <Setting
      label="Give or take"
      hint="This sets the early and late estimates."
      unit="days"
      min="0"
      max="365"
      value={@terms.spread}
      on.change={desk.change(list => list.terms.spread = value)}
    />
    <Setting
      label="Time to pick up"
      hint="How long a print copy waits on the hold shelf."
      unit="days"
      min="0"
      max="365"
      value={@terms.pickup_days}
      on.change={desk.change(list => list.terms.pickup_days = value)}
    />
    <Assumptions/>
  </div>
}

view Assumptions() {
  <div class="assumptions">
    <p>"So the estimates have every print loan come back:"</p>
    <ul>
      for outlook in Outlook.all {
        <li><b>"{outlook.label}: "</b>{timeliness(slip(desk.list.terms, outlook, :print))}</li>
      }
    </ul>
    <p>"An electronic loan can end early too, but never late."</p>
    <p>
      "An overdue print copy counts from its real due date, and no estimate is before today. "
      "There's one limit: from the day that the late estimate expects it, nobody can know when "
      "it'll be back. Early then has it back today, and typical and late count it as due today."
    </p>
  </div>
}

fn timeliness(days_late: Int) -> Text {
  if days_late == 0 { return "on its due date" }
  "{words.days(days_late.abs())} {if days_late < 0 { "before" } else { "after" }} its due date"
}
