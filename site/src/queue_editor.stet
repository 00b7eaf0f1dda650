// Edits who is waiting, and in what order.
import browser
import icons { Icon }
import unicode
import extra/sortable { Sortable }
import ./desk
import ./fields { field_of }
import ./waitlist { QueueSize, Reader, max_readers }
import ./words

pub view QueueEditor() {
  <div class="stack">
    <Count/>
    if desk.list.readers.is_empty() {
      <p class="muted">
        "Nobody is waiting. Enter how many readers there are, or add them by name."
      </p>
    } else {
      <Sortable
        class="queue"
        items={desk.list.readers}
        id={reader => reader.id}
        name={reader => words.name_at(desk.list.readers, place_of(reader))}
        label="Queue"
        by_handle_only={true}
        on.move={desk.change(list => list.move_reader(value))}
      >
        view row(reader) { <ReaderRow reader={reader}/> }
      </Sortable>
    }
    <AddReaders/>
  </div>
}

// The arrows report each step as a change, and stepping back up wouldn't bring a name back. So a
// count that would drop one waits for Enter, or for the field to be left.
view Count() {
  var held: QueueSize? = none
  var is_editing = false
  live size: QueueSize = desk.list.readers.size
  live shown: QueueSize = @held else @size

  fn resize(count: QueueSize) {
    @held = none
    if count != @size { desk.change(list => list.resize_queue(count)) }
  }

  fn step_to(count: QueueSize) {
    drops_a_name = desk.list.readers[min(count, @size)..].any(reader => reader.name != "")
    if @is_editing and drops_a_name { @held = count } else { resize(count) }
  }

  // The text isn't read here, since "1 2" reads as 12. Stet knows what was typed, and only passes
  // on a change that it accepts.
  fn finish() {
    if replace(edit @is_editing, false) { Window.report_change("count") }
  }

  // A count that's held goes with any entry that has been typed over it and refused.
  fn leave(field: HTMLInputElement) {
    count = @held.take() else return finish()
    @is_editing = false
    if field.validity.valid { resize(count) }
  }

  <label class="count" on.input={@is_editing = true}>
    "Readers waiting"
    <input
      id="count"
      type="number"
      min="0"
      max={max_readers}
      value={@shown}
      on.change={step_to(value)}
      on.keydown.enter={finish()}
      on.blur={leave(field_of(event.handle))}
    />
  </label>
}

// A row that has just been removed has no place, and is drawn no more.
fn place_of(reader: Reader) -> Size {
  desk.list.readers.find_where(other => other.id == reader.id) else desk.list.readers.size
}

view ReaderRow(reader: Reader) {
  live place = place_of(reader)

  <div id="reader-{reader.id}" class="reader" class.chosen={@place == desk.place}>
    <span class="place">"{@place + 1}"</span>
    <input
      aria-label="Name of the {words.ordinal(@place)} reader"
      placeholder="Reader {@place + 1}"
      autocomplete="off"
      value={reader.name}
      on.change={desk.change(list => list.rename_reader(reader.id, unicode.trim(value)))}
    />
    <button
      class="ghost icon small"
      aria-label="Remove {words.name_at(desk.list.readers, @place)}"
      on.click={desk.change(list => list.remove_reader(reader.id))}
    >
      <Icon name={icons.x}/>
    </button>
  </div>
}

action show_the_back_of_the_queue() {
  restart if running

  await next_draw()
  last = desk.list.readers.last() else return
  Window.scroll_into_view("reader-{last.id}")
}

// This is by book. It outlasts its field, which goes while another section or book is shown.
var typed_for = Map<Int, Text>()

view AddReaders() {
  live typed: Text = @typed_for.get(desk.book.id) else ""
  live names: List<Text> =
    @typed.lines().map(line => Text(unicode.trim(line))).filter(name => not name.is_empty())
  live room = max_readers - desk.list.readers.size

  fn add() {
    (joining, id) = (@names, desk.book.id)
    if not desk.change(list => list.add_readers(joining)) { return }
    _ = @typed_for.swap_remove(id)
    show_the_back_of_the_queue()
  }

  <form class="add" on.submit={add()}>
    <textarea
      aria-label="Names to add"
      placeholder="Type a name, or paste a list"
      rows="1"
      value={@typed}
      on.input={@typed_for[desk.book.id] = value}
      on.keydown.enter.prevent={add()}
    ></textarea>
    <button disabled={@names.is_empty() or @names.size > @room}>"Add"</button>
    if @names.size > @room {
      <small class="danger" role="alert">
        "A queue holds {max_readers} readers, so there's room for {@room} more."
      </small>
    }
  </form>
}
