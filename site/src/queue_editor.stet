// Edits who is waiting, and in what order.
import icons { Icon }
import unicode
import extra/sortable { Sortable }
import ./desk
import ./waitlist { QueueSize, Reader, max_readers }
import ./words

pub view QueueEditor() {
  live size: QueueSize = desk.list.readers.size

  <div class="stack">
    <label class="count">
      "Readers waiting"
      <input
        type="number"
        min="0"
        max={max_readers}
        value={@size}
        on.change={desk.change(list => list.resize_queue(value))}
      />
    </label>
    if @size == 0 {
      <p class="muted">
        "Nobody is waiting. Enter how many readers there are, or add them by name."
      </p>
    } else {
      <Sortable
        class="queue"
        items={desk.list.readers}
        id={reader => reader.id}
        name={reader => words.name_at(desk.list.readers, place_of(reader))}
        label="Queue"
        by_handle_only={true}
        on.move={desk.change(list => list.move_reader(value))}
      >
        view row(reader) { <ReaderRow reader={reader}/> }
      </Sortable>
    }
    <AddReaders/>
  </div>
}

// A row that has just been removed has no place, and is drawn no more.
fn place_of(reader: Reader) -> Size {
  desk.list.readers.find_where(other => other.id == reader.id) else desk.list.readers.size
}

view ReaderRow(reader: Reader) {
  live place = place_of(reader)

  <div id="reader-{reader.id}" class="reader" class.chosen={@place == desk.place}>
    <span class="place">"{@place + 1}"</span>
    <input
      aria-label="Name of the {words.ordinal(@place)} reader"
      placeholder="Reader {@place + 1}"
      autocomplete="off"
      value={reader.name}
      on.change={desk.change(list => list.rename_reader(reader.id, unicode.trim(value)))}
    />
    <button
      class="ghost icon small"
      aria-label="Remove {words.name_at(desk.list.readers, @place)}"
      on.click={desk.change(list => list.remove_reader(reader.id))}
    >
      <Icon name={icons.x}/>
    </button>
  </div>
}

action show_the_back_of_the_queue() {
  restart if running

  await next_draw()
  last = desk.list.readers.last() else return
  Window.scroll_into_view("reader-{last.id}")
}

// This outlasts its field, which goes while the copies or the loans are shown.
var typed = ""

view AddReaders() {
  live names: List<Text> =
    @typed.lines().map(line => Text(unicode.trim(line))).filter(name => not name.is_empty())
  live room = max_readers - desk.list.readers.size

  fn add() {
    joining = @names
    if not desk.change(list => list.add_readers(joining)) { return }
    @typed = ""
    show_the_back_of_the_queue()
  }

  <form class="add" on.submit={add()}>
    <textarea
      aria-label="Names to add"
      placeholder="Type a name, or paste a list"
      rows="1"
      value={edit @typed}
      on.keydown.enter.prevent={add()}
    ></textarea>
    <button disabled={@names.is_empty() or @names.size > @room}>"Add"</button>
    if @names.size > @room {
      <small class="danger" role="alert">
        "A queue holds {max_readers} readers, so there's room for {@room} more."
      </small>
    }
  </form>
}
