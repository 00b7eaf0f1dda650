// A handler's `value` doesn't say whether its text is refused. The browser's own element does.
import browser

pub fn field_of(handle: EventHandle) -> HTMLInputElement {
  browser.event_of(handle)?.target?.as<HTMLInputElement>() else panic("only a field's handlers ask")
}
