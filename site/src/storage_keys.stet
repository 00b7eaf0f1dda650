// Where the page keeps things in the browser's storage.

// Every tab shares the library.
pub const library = "waitlist"

// Stet's slot chooses these two. If a save drops a field of the text that it replaces, the slot
// keeps that text as a spare, names and all. If it can't read the text, it sets that aside under a
// key that starts like this one.
pub const spare = "{library}.replaced"
pub const unread_prefix = "{library}.unread"

// Each tab has its own.
pub const open_book = "open book"
