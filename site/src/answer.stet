// The card that answers the question, for any place in the queue.
import icons { Icon }
import ./copying { copy_to_send }
import ./desk
import ./forecast { Outlook }
import ./note { note_for }
import ./wall_clock
import ./words

pub view Answer() {
  live typical_wait = desk.now.wait_on(:typical, desk.place)

  <section id="answer" class="answer" aria-label="Estimate">
    <div class="verdict">
      <p class="eyebrow">
        "{words.ordinal(desk.place)} in line"
        if not desk.list.title.is_blank() { " for " <cite>{desk.list.title}</cite> }
      </p>
      if @typical_wait is some(days) {
        <h2>"{desk.name} can expect a turn " <em>{words.in_days(days)}</em>"."</h2>
      } else if desk.list.holdings.is_empty() {
        <h2>"There's no copy to wait for yet."</h2>
      } else {
        <h2>"{desk.name} won't get a turn: " <em>"the licenses run out first"</em>"."</h2>
      }
      <PlacePicker/>
    </div>
    <div class="dates">
      <dl class="stamps">
        for outlook in Outlook.all { <Stamp outlook={outlook}/> }
      </dl>
      <button class="ghost small" on.click={copy_note()}>
        <Icon name={icons.clipboard_copy}/>"Copy a note for this reader"
      </button>
    </div>
    if desk.now.long_overdue() is some(overdue) {
      name = words.owned_copy_names(desk.list)[overdue.at]
      <p class="alert warning" role="status">
        "These dates count on {name}, which is {words.days(overdue.days)} overdue. "
        "Remove it if it's lost."
      </p>
    }
  </section>
}

action copy_note() {
  skip if running

  await copy_to_send("note", note_for(desk.now, desk.place))
}

view PlacePicker() {
  live waiting = desk.list.readers.size

  if @waiting > 0 {
    <div class="picker">
      <input
        type="range"
        aria-label="Place in line"
        aria-valuetext="{words.ordinal(desk.place)}, {desk.name}"
        min="0"
        max={@waiting}
        value={desk.place}
        on.input={desk.choose(value)}
      />
      <small>"Front of the line"</small>
      <small>"Joining today"</small>
    </div>
  }
}

view Stamp(outlook: Outlook) {
  <div class="stamp {outlook.name}">
    <dt>{outlook.label}</dt>
    if desk.now.wait_on(outlook, desk.place) is some(days) {
      <dd class="date">{words.date(wall_clock.today, days)}</dd>
      <dd class="wait">{words.in_days(days)}</dd>
    } else {
      <dd class="date">"No date"</dd>
      <dd class="wait">"needs a copy"</dd>
    }
  </div>
}
