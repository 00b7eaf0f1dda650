// The field for how many readers are waiting. Its arrows count at once, but stepping back up
// wouldn't bring a name back. So a count that would drop one waits for Enter, or for the field to
// be left. held_entry.stet has its states, and these are its moves:
//
//   a key or an arrow that edits it    start_typing
//   a typed change that drops a name   hold
//   any other change                   save
//   Enter                              stop_typing, and have the change reported again
//   leaving                            end, and save what was held, or else do as Enter does
import browser
import ./desk
import ./held_entry { field_of, held_entry }
import ./waitlist { QueueSize, max_readers }

pub view CountField() {
  live size: QueueSize = desk.list.readers.size
  live entry = held_entry(@size, on.save: resize(value))

  fn resize(count: QueueSize) {
    if count != @size { desk.change(list => list.resize_queue(count)) }
  }

  fn change_to(count: QueueSize) {
    drops_a_name = desk.list.readers[min(count, @size)..].any(reader => reader.name != "")
    if @entry.is_typing and drops_a_name { @entry.hold(count) } else { @entry.save(count) }
  }

  fn press_enter() {
    if not @entry.is_typing { return }
    @entry.stop_typing()
    report_again()
  }

  // A count that's held goes with any entry that has been typed over it and refused.
  fn leave(field: HTMLInputElement) {
    was_typing = @entry.is_typing
    match @entry.end() {
      some(held) => if field.validity.valid { @entry.save(held) }
      none => if was_typing { report_again() }
    }
  }

  <label class="count" on.input={@entry.start_typing()}>
    "Readers waiting"
    <input
      id="count"
      type="number"
      min="0"
      max={max_readers}
      value={@entry.shown}
      on.change={change_to(value)}
      on.keydown.enter={press_enter()}
      on.blur={leave(field_of(event.handle))}
    />
  </label>
}

// The field's text isn't read here, since "1 2" reads as 12. Stet knows what was typed, and only
// passes on a change that it accepts.
fn report_again() { Window.report_change("count") }
