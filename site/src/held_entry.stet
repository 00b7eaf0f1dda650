// An entry that a field shows, but that isn't saved yet.
//
// A browser reports a change at each key, so on its way to April 25 a date passes through April 2,
// and a count passes through each step of an arrow. A field holds those back, and saves only what
// the person ends on. It's always in one of four states:
//
//   settled   It shows what's saved, and a change that comes now wasn't typed.
//   typing    It shows what's saved, and a change that comes now is from the keys.
//   holding   It's being typed in, and shows an entry that's held.
//   paused    It still shows a held entry, but a change that comes now wasn't typed.
//
// These move it between them. Each field says which of the browser's events makes which move.
//
//   start_typing    settled to typing, and paused to holding
//   stop_typing     typing to settled, and holding to paused
//   hold            typing to holding, and settled to paused
//   save, discard   holding to typing, and paused to settled
//   end             any state to settled
import browser

pub helper held_entry<T: Copy + Owned>(saved: T, on.save: T) {
  pub var is_typing = false
  var held: T? = none
  pub live shown: T = @held else saved

  pub fn start_typing() { @is_typing = true }

  pub fn stop_typing() { @is_typing = false }

  pub fn hold(entry: T) { @held = some(entry) }

  pub fn discard() { @held = none }

  // This entry takes the place of any that's held.
  pub fn save(entry: T) {
    discard()
    on.save(entry)
  }

  // Returns what was held, for the field to check. It may since have been typed over with text
  // that's refused, of which no change is reported.
  pub fn end() -> T? {
    stop_typing()
    @held.take()
  }
}

// A handler's `value` doesn't say whether its text is refused. The browser's own element does.
pub fn field_of(handle: EventHandle) -> HTMLInputElement {
  browser.event_of(handle)?.target?.as<HTMLInputElement>() else panic("only a field's handlers ask")
}
