// A field for a date, which only reports one that's finished.
//
// A browser reports a change at each key, so on its way to April 25 a date passes through April 2,
// and one that's erased and retyped passes through a blank. Whatever comes from the keys is
// therefore held back until Enter, or until the field is left. What's picked from the calendar
// counts at once.
import browser
import time { Date }
import widgets/toasts
import ./fields { field_of }

type Held = nothing | entry(Date?)

// The caption is shown, and the label names the field in full.
pub view DateField(caption: Str, label: Str, date: Date?, on.finish: Date?) {
  var is_keying = false
  var held = Held.nothing
  live shown: Date? = if @held is :entry(entry) { entry } else { date }

  fn report(entry: Date?) {
    @held = :nothing
    on.finish(entry)
  }

  // The keys may have gone on to a date that's refused, as from April 3 to April 31.
  fn finish(field: HTMLInputElement) {
    :entry(entry) = replace(edit @held, :nothing) else return

    // A date that's incomplete or doesn't exist reads as blank too. Stet has its own notice for a
    // short year, and for any text that's still in the field once the saved date is shown.
    if field.validity.bad_input {
      if entry == date { return }
      toasts.show("{label}: Enter a real date, with its year in full.", kind: :error)
    } else if field.value.is_empty() or Date.parse(field.value) == entry {
      on.finish(Date.parse(field.value))
    }
  }

  <label
    on.keydown={@is_keying = true}
    on.keyup={@is_keying = false}
    on.pointerdown={@is_keying = false}
  >
    {caption}
    <input
      type="date"
      aria-label={label}
      max="9999-12-31"
      value={@shown}
      on.change={if @is_keying { @held = :entry(value) } else { report(value) }}
      on.keydown.enter={finish(field_of(event.handle))}
      on.blur={finish(field_of(event.handle))}
    />
  </label>
}
