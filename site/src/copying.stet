// Copies text for a librarian to send, and says whether that worked.
import widgets/toasts

// `what` names the text, as in "note".
pub fn copy_to_send(what: Str, text: Str) {
  if await Clipboard.write(text) {
    toasts.show("The {what} is copied, ready to paste into a message.", kind: :success)
  } else {
    toasts.show("This browser wouldn't copy the {what}.", kind: :error)
  }
}
