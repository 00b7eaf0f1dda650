// A field for a date, which only reports one that's finished.
//
// A browser reports a change at each key, so on its way to April 25 a date passes through April 2.
// A date from the keys is therefore held back until Enter, or until the field is left. One that's
// picked from the calendar counts at once.
import time { Date }
import widgets/toasts

// The caption is shown, and the label names the field in full.
pub view DateField(caption: Str, label: Str, date: Date?, on.finish: Date?) {
  var is_keying = false
  var held: Date? = none
  live shown: Date? = if @held is none { date } else { @held }

  fn report(entry: Date?) {
    @held = none
    on.finish(entry)
  }

  // The keys may have gone on to a date that's refused, as from April 3 to April 31.
  fn finish(text: Str) {
    entry = @held.take() else return
    if Date.parse(text) == entry { return on.finish(entry) }

    // A date that doesn't exist reads as blank. Stet has its own notice for a short year.
    if text.is_empty() {
      toasts.show("{label}: Enter a real date, with its year in full.", kind: :error)
    }
  }

  <label
    on.keydown={@is_keying = true}
    on.keyup={@is_keying = false}
    on.pointerdown={@is_keying = false}
  >
    {caption}
    <input
      type="date"
      aria-label={label}
      max="9999-12-31"
      value={@shown}
      on.change={if @is_keying and value is not none { @held = value } else { report(value) }}
      on.keydown.enter={finish(value)}
      on.blur={finish(value)}
    />
  </label>
}
