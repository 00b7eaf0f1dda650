// A field for a date, which only reports one that's finished.
//
// A browser reports a change at each key, so on its way to April 25 a date passes through April 2,
// and one that's erased and retyped passes through a blank. Whatever is typed is therefore held
// back until Enter, or until the field is left. What's picked from the calendar counts at once.
import browser
import time { Date }
import widgets/toasts
import ./fields { field_of }

type Held = nothing | entry(Date?)

// The caption is shown, and the label names the field in full.
pub view DateField(caption: Str, label: Str, date: Date?, on.finish: Date?) {
  // An open calendar keeps its keys from the page, so this goes by the last press that was heard.
  var is_keying = false
  var held = Held.nothing
  live shown: Date? = if @held is :entry(entry) { entry } else { date }

  fn change_to(entry: Date?, handle: EventHandle) {
    // The calendar's Clear comes from the browser. Stet reports any other blank, such as the one
    // that Escape leaves in place of half a date.
    is_erased = entry is none and browser.event_of(handle)?.is_trusted != true
    if @is_keying or is_erased {
      @held = :entry(entry)
    } else {
      @held = :nothing
      on.finish(entry)
    }
  }

  // The keys may have gone on to a date that's refused, as from April 3 to April 31.
  fn finish(field: HTMLInputElement) {
    @is_keying = false
    :entry(entry) = replace(edit @held, :nothing) else return

    // A date that's incomplete or doesn't exist reads as blank too. Stet has its own notice for a
    // short year, and for any text that's still in the field once the saved date is shown.
    if field.validity.bad_input {
      if entry == date { return }
      toasts.show("{label}: Enter a real date, with its year in full.", kind: :error)
    } else if field.value.is_empty() or Date.parse(field.value) == entry {
      on.finish(Date.parse(field.value))
    }
  }

  // On the calendar's button, Enter only opens that, and the field isn't `:focus`.
  fn press_enter(field: HTMLInputElement) {
    if field.matches(":focus") { finish(field) }
  }

  // Picking the day that has just been typed is no change, so only the key's release is heard.
  fn release_enter(field: HTMLInputElement) {
    if Date.parse(field.value) == @shown { finish(field) }
  }

  <label
    on.keydown={@is_keying = not opens_the_calendar(event)}
    on.keyup.escape={if @shown is none { @held = :nothing }}
  >
    {caption}
    <input
      type="date"
      aria-label={label}
      max="9999-12-31"
      value={@shown}
      on.click={@is_keying = false}
      on.change={change_to(value, event.handle)}
      on.keydown.enter={press_enter(field_of(event.handle))}
      on.keyup.enter={release_enter(field_of(event.handle))}
      on.blur={finish(field_of(event.handle))}
    />
  </label>
}

fn opens_the_calendar(press: KeyEvent) -> Bool {
  press.key is "Enter" | " " | "F4" or (press.alt and press.key == "ArrowDown")
}
