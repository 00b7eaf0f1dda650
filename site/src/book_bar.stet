// Switches between the books, and adds and removes them.
import icons { Icon }
import widgets/toasts
import ./desk
import ./library { max_books }
import ./removal
import ./words

pub view BookBar() {
  live is_blank = desk.books.size == 1
    and desk.list.title.is_empty()
    and desk.list.readers.is_empty()
    and desk.list.holdings.is_empty()

  action remove_book() {
    skip if running

    if not await removal.remove_book() { return }
    toasts.show("The book is removed. Undo brings it back.")
    Window.focus("title")
  }

  <div class="book-bar" role="group" aria-label="Books">
    <label>
      "Open book"
      <select id="open-book" value={desk.book.id} on.change={desk.open_book(value)}>
        for at, book in desk.books {
          <option value={book.id}>{words.title_at(desk.books, at)}</option>
        }
      </select>
    </label>
    <button on.click={add_book()}><Icon name={icons.plus}/>"Add a book"</button>
    // With a button for each book, the second half of a double click can't remove the next one.
    <button key={desk.book.id} disabled={@is_blank} on.click={remove_book()}>
      "Remove this book"
    </button>
    if @is_blank {
      <button class="ghost" on.click={removal.show_example()}>"Show an example"</button>
    }
    <button class="ghost end" on.click={go_to_all_books()}>
      "All books and the budget"<Icon name={icons.arrow_down}/>
    </button>
  </div>
}

fn go_to_all_books() {
  Window.focus("all-books")
  Window.scroll_to("all-books")
}

fn add_book() {
  if desk.add_book() { return Window.focus("title") }
  toasts.show("The page keeps up to {max_books} books. Remove one to add another.", kind: :error)
}
