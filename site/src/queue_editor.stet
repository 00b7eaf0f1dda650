// Edits who is waiting, and in what order.
import icons { Icon }
import unicode
import extra/sortable { Sortable }
import ./count_field { CountField }
import ./desk
import ./waitlist { Reader, max_readers }
import ./words

pub view QueueEditor() {
  <div class="stack">
    <CountField/>
    if desk.list.readers.is_empty() {
      <p class="muted">
        "Nobody is waiting. Enter how many readers there are, or add them by name."
      </p>
    } else {
      <Sortable
        class="queue"
        items={desk.list.readers}
        id={reader => reader.id}
        name={reader => words.name_at(desk.list.readers, place_of(reader))}
        label="Queue"
        by_handle_only={true}
        on.move={desk.change(list => list.move_reader(value))}
      >
        view row(reader) { <ReaderRow reader={reader}/> }
      </Sortable>
    }
    <AddReaders/>
  </div>
}

// A row that has just been removed has no place, and is drawn no more.
fn place_of(reader: Reader) -> Size {
  desk.list.readers.find_where(other => other.id == reader.id) else desk.list.readers.size
}

view ReaderRow(reader: Reader) {
  live place = place_of(reader)

  <div id="reader-{reader.id}" class="reader" class.chosen={@place == desk.place}>
    <span class="place">"{@place + 1}"</span>
    <input
      aria-label="Name of the {words.ordinal(@place)} reader"
      placeholder="Reader {@place + 1}"
      autocomplete="off"
      value={reader.name}
      on.change={desk.change(list => list.rename_reader(reader.id, unicode.trim(value)))}
    />
    <button
      class="ghost icon small"
      aria-label="Remove {words.name_at(desk.list.readers, @place)}"
      on.click={desk.change(list => list.remove_reader(reader.id))}
    >
      <Icon name={icons.x}/>
    </button>
  </div>
}

action show_the_back_of_the_queue() {
  restart if running

  await next_draw()
  last = desk.list.readers.last() else return
  Window.scroll_into_view("reader-{last.id}")
}

// This is by book. It outlasts its field, which goes while another section or book is shown.
var typed_for = Map<Int, Text>()

view AddReaders() {
  live typed: Text = @typed_for.get(desk.book.id) else ""
  live names: List<Text> =
    @typed.lines().map(line => Text(unicode.trim(line))).filter(name => not name.is_empty())
  live room = max_readers - desk.list.readers.size

  fn add() {
    (joining, id) = (@names, desk.book.id)
    if not desk.change(list => list.add_readers(joining)) { return }
    _ = @typed_for.swap_remove(id)
    show_the_back_of_the_queue()
  }

  <form class="add" on.submit={add()}>
    <textarea
      aria-label="Names to add"
      placeholder="Type a name, or paste a list"
      rows="1"
      value={@typed}
      on.input={@typed_for[desk.book.id] = value}
      on.keydown.enter.prevent={add()}
    ></textarea>
    <button disabled={@names.is_empty() or @names.size > @room}>"Add"</button>
    if @names.size > @room {
      <small class="danger" role="alert">
        "A queue holds {max_readers} readers, so there's room for {@room} more."
      </small>
    }
  </form>
}
