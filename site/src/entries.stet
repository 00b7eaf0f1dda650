// The panel in which a librarian describes the book.
import widgets/tabs
import ./copies_editor { CopiesEditor }
import ./desk
import ./queue_editor { QueueEditor }
import ./terms_editor { TermsEditor }

type Section = queue | copies | loans

// This stays as it is from one book to the next.
var section = Section.queue

pub view Entries() {
  <section class="panel entries stack" aria-label="The book and its waiting list">
    <label>
      "Book"
      <input
        id="title"
        placeholder="Title"
        value={desk.list.title}
        on.change={desk.change(list => list.title = value.trim())}
      />
    </label>
    <tabs.Tabs
      id="entries"
      aria-label="Entries"
      items={Section.all}
      selected={@section}
      on.select={@section = value}
    >
      view label(item) {
        match item {
          :queue => "Queue ({desk.list.readers.size})"
          :copies => "Copies ({desk.list.holdings.size})"
          :loans => "Loans"
        }
      }
    </tabs.Tabs>
    <tabs.Panel id="entries">
      match @section {
        :queue => <QueueEditor/>
        :copies => <CopiesEditor/>
        :loans => <TermsEditor/>
      }
    </tabs.Panel>
  </section>
}
