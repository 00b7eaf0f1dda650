// Every book's waiting list, and what they share. This is what the browser saves.
import json { Json }
import ./waitlist { Currency, LoneList, Price, Waitlist }

pub const max_books = 30

pub type Budget = Price where 0 <= it <= 1_000_000

// Titles may repeat or be blank, so a book is known by its id.
pub data Book is Json { key id: Int, list: Waitlist }

// Only this file can change the books, so its claims cover every way to do so.
pub type Library {
  // These are in the order that they were added.
  pub readonly books: List<Book>,
  pub currency: Currency = :usd,
  // This is none for no limit.
  pub budget: Budget? = none,
  // Ids up to this one are never given out again, since a tab may still mean a book by them.
  pub readonly last_id: Int = 0,
} where 1 <= @books.size <= max_books
  claim every book in @books { book.id <= @last_id }
  claim every later in 0..@books.size {
    every earlier in 0..later { @books[earlier].id < @books[later].id }
  }

pub Library is Json {
  is_saved = true
  version = 2

  fn upgrade(take old: LoneList) -> Library { Library(old.list(), currency: old.offers.currency) }
}

pub fn Library.new(take list: Waitlist, currency: Currency = :usd) -> Library {
  claim result.books.size == 1 and result.books[0].list == list and result.currency == currency

  Library { books: [Book { id: 0, list }], currency }
}

pub fn Library.book(self, id: Int) -> read Book? { @books.first_where(book => book.id == id) }

// The new book is empty, and has the terms, the prices and the target of the given list.
pub fn Library.add_book(edit self, like: Waitlist) -> ignorable Bool {
  claim result == (old @books.size < max_books)
  claim if result {
    @books == old @books + [@books[old @books.size]]
      and @books[old @books.size].id == @last_id > old @last_id
      and is_made_from(@books[old @books.size].list, like, Waitlist())
      and self == Library { ..old self, books: @books, last_id: @last_id }
  } else {
    self == old self
  }

  if @books.size == max_books { return false }
  @books.push(@new_book(like, Waitlist()))
  @last_id += 1
  true
}

// There's always a book, so if this is the only one, a new one takes its place.
pub fn Library.remove_book(edit self, id: Int, successor: Waitlist = Waitlist()) {
  claim self == Library { ..old self, books: @books, last_id: @last_id }
    and @last_id >= old @last_id
  claim if old @books.size == 1 and (old @books)[0].id == id {
    @books.size == 1
      and @books[0].id > old @last_id
      and is_made_from(@books[0].list, (old @books)[0].list, successor)
  } else {
    @books == (old @books).filter(book => book.id != id)
  }

  at = @books.find_where(book => book.id == id) else return
  if @books.size > 1 {
    _ = @books.remove(at)
  } else {
    @books[0] = @new_book(copy @books[0].list, successor)
    @last_id += 1
  }
}

fn Library.new_book(self, like: Waitlist, contents: Waitlist) -> Book {
  Book { id: @last_id + 1, list: Waitlist.for_new_book(like, contents) }
}

spec fn is_made_from(list: Waitlist, like: Waitlist, contents: Waitlist) -> Bool {
  list.terms == like.terms
    and list.offers == like.offers
    and list.target == like.target
    and list.title == contents.title
    and list.readers.size == contents.readers.size
    and list.holdings.size == contents.holdings.size
}

// If that book has been removed, nothing changes.
pub fn Library.change_book(edit self, id: Int, make_change: pure fn(edit Waitlist)) {
  claim self == Library { ..old self, books: @books } and @books.size == old @books.size
  claim every at, was in old @books {
    @books[at].id == was.id and (was.id == id or @books[at] == was)
  }

  at = @books.find_where(book => book.id == id) else return
  var list = copy @books[at].list
  make_change(edit list)
  @books[at].list = following(list, @books[at].list)
}

// Goes back or forward to another version, without freeing any id that has been given out since.
pub fn Library.restore(edit self, version: Library) {
  claim self == Library { ..version, books: @books, last_id: max(old @last_id, version.last_id) }
  claim @books.size == version.books.size
  claim every at, book in version.books {
    @books[at].id == book.id and @books[at].list.is_same_as(book.list)
  }

  books = version.books.map(book => {
    Book { ..book, list: following(book.list, @book(book.id)?.list else book.list) }
  })

  self = Library { ..version, books, last_id: max(@last_id, version.last_id) }
}

// A list as it's kept when it takes the place of an earlier one.
fn following(take list: Waitlist, earlier: Waitlist) -> Waitlist {
  var kept = list
  if kept != earlier { kept.retire_ids_of(earlier) }
  kept
}
