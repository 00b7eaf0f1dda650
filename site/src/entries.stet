// The panel in which a librarian describes the book.
import ./desk
import ./queue_editor { QueueEditor }

pub view Entries() {
  <section class="panel entries stack" aria-label="The book and its waiting list">
    <label>
      "Book"
      <input
        placeholder="Title"
        value={desk.list.title}
        on.change={desk.change(list => list.title = value.trim())}
      />
    </label>
    <QueueEditor/>
  </section>
}
