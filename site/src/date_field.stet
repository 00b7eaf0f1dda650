// A field for a date. What's typed or erased waits for Enter, or for the field to be left, and
// what's picked from the calendar counts at once. held_entry.stet has its states, and these are its
// moves:
//
//   a key                                       start_typing
//   a click, or a key that opens the calendar   stop_typing
//   a change that's typed or erased             hold
//   any other change                            save
//   Escape, over a blank                        discard
//   Enter, or leaving                           end, and save what was held if it's a whole date
import browser
import time { Date }
import widgets/toasts
import ./held_entry { field_of, held_entry }

// The caption is shown, and the label names the field in full.
pub view DateField(caption: Str, label: Str, date: Date?, on.save: Date?) {
  live entry = held_entry(date, on.save: on.save(value))

  // An open calendar keeps its keys from the page, so this goes by the last press that was heard.
  fn press_key(press: KeyEvent) {
    if opens_the_calendar(press) { @entry.stop_typing() } else { @entry.start_typing() }
  }

  fn change_to(reported: Date?, handle: EventHandle) {
    // The calendar's Clear comes from the browser. Stet reports any other blank, such as the one
    // that Escape leaves in place of half a date.
    is_erased = reported is none and browser.event_of(handle)?.is_trusted != true
    if @entry.is_typing or is_erased { @entry.hold(reported) } else { @entry.save(reported) }
  }

  // On the calendar's button, Enter only opens that, and the field isn't `:focus`.
  fn press_enter(field: HTMLInputElement) {
    if field.matches(":focus") { end_entry(field) }
  }

  // Picking the day that has just been typed is no change, so only the key's release is heard.
  fn release_enter(field: HTMLInputElement) {
    if Date.parse(field.value) == @entry.shown { end_entry(field) }
  }

  // The keys may have gone on to a date that's refused, as from April 3 to April 31.
  fn end_entry(field: HTMLInputElement) {
    held = @entry.end() else return

    // A date that's incomplete or doesn't exist reads as blank too. Stet has its own notice for a
    // short year, and for any text that's still in the field once the saved date is shown.
    if field.validity.bad_input {
      if held == date { return }
      toasts.show("{label}: Enter a real date, with its year in full.", kind: :error)
    } else if field.value.is_empty() or Date.parse(field.value) == held {
      @entry.save(Date.parse(field.value))
    }
  }

  <label
    on.keydown={press_key(event)}
    on.keyup.escape={if @entry.shown is none { @entry.discard() }}
  >
    {caption}
    <input
      type="date"
      aria-label={label}
      max="9999-12-31"
      value={@entry.shown}
      on.click={@entry.stop_typing()}
      on.change={change_to(value, event.handle)}
      on.keydown.enter={press_enter(field_of(event.handle))}
      on.keyup.enter={release_enter(field_of(event.handle))}
      on.blur={end_entry(field_of(event.handle))}
    />
  </label>
}

fn opens_the_calendar(press: KeyEvent) -> Bool {
  press.key is "Enter" | " " | "F4" or (press.alt and press.key == "ArrowDown")
}
