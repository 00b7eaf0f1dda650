# When Is My Turn

A waiting list calculator for libraries. "Fourteenth in line" means little to a student with an essay due, so this page turns a place in line into dates, says what it would take to bring them forward, and shares one budget among the books. It runs in the browser with no server, and the lists stay on the device.

It's written in Stet, whose pages are experimental. It has only been tried in Chromium.

    stet run --watch                  # serves it at http://127.0.0.1:8080, with Node 22.15 or later
    stet prove --thorough             # proves the claims
    stet test --thorough --scripts    # runs the tests, some of them in Chromium
    stet release                      # writes the site to site/dist

## Using it

The page opens on an example. Change that, or press **Add a book**.

1. Enter the **queue** as a count or as names, the **copies** with their due dates, and the terms of the **loans**. What you type takes effect when you press Enter or leave the field. Erasing is typing too, and a due date that's then wholly blank puts its copy on the shelf. A day from the calendar counts at once, whether the mouse or the keyboard opened it, and Escape there saves nothing. Escape also brings back a date that has just been erased. A number's arrow counts at once too, unless it would drop a named reader. A number or a date that's refused changes nothing, and a notice says what would do: a price or the budget has at most two decimal places, and other numbers are whole. Each change is saved, and can be undone until the page is reloaded or another tab changes anything, however many changes follow it. A reload loses whatever is typed and not yet entered.
2. Choose a reader by the slider, the chart or the table. The card gives their early, typical and late dates, and copies a note to send them. The slider's last stop is someone who joins today. A line under the chart says which copy they get. While the chosen reader is out of the queue, the page goes back to the last in line.
3. Set a target, in days or as a date. Three cards say how many print copies or licenses would meet it, or how short the loans would have to be. Their bars show the wait at a few amounts, and at fewer when the numbers are long, but always for no change and for the amount that's needed. **What if** tries any mix of those on the chart, without changing the list.

### Returns and loans

Each copy in the Copies list has two buttons. A press is saved, is one step for Undo and Redo, and changes no other copy or book. The outlook, the what-if and the chosen reader stay. The focus goes to the pair of buttons, since the one that was pressed is now disabled, and Tab goes on to the other. If that one took the focus, a held or repeated Enter would return and lend the copy down the whole queue.

- **Returned** blanks the due date, and leaves the queue and a license's loans left as they are. It's disabled while the date is blank.
- **Lend** gives the copy to the first in line, who leaves the queue, and a notice says so. Their name isn't kept. The copy is due today plus the book's loan length, whatever the pickup time, the lateness or the what-if, and a license has one loan fewer. It's disabled while nobody is waiting, while the copy is out, and for a license with no loans left. So a print copy needs **Returned** first, however overdue it is. A license returns itself, so it can be lent from its due date on, as the estimates assume.

### Books

The page keeps up to 30 books. Each has its own title, queue, copies, terms, prices and target, and they share the currency. A list that was saved before there were books opens as the first one. An earlier version of the page can't read the books, and treats them as a list that can't be read.

- **Add a book** opens an empty one, with the open book's terms, prices and target. It replaces an untouched example.
- The menu at the top switches books. That keeps the outlook, chooses the last in line and drops the what-if. A title that's blank or repeated is shown with its place, as in "Dune (book 3)".
- **Remove this book** asks first, giving the title and the numbers of readers and copies, unless it's the untouched example or has no readers and no copies. If another tab has changed that book by the time you confirm, it asks again. Then the first book opens, and removing the only one leaves an empty one. A removed book isn't kept on the device, so only Undo can bring it back.
- **Show an example** is offered while the only book is blank.
- Each tab stays on its own book, through reloads too. If another tab removes that book, the page says so and opens the first.
- What you were typing never lands in another book. Names that are yet to be added wait with their own book.
- Undo and Redo cover every book and the budget, and open the book that they change. If they take the open book away, the first one opens.

### All books, and the budget

The last table has a row for each book, in the order that they were added. It follows the chart's outlook, and ignores what-ifs. A reader with no turn coming misses the target, and someone who joins today isn't counted. A title opens its book.

The budget is from 0 to 1,000,000, to the cent, and blank means no limit. The page recommends the print copies and licenses, in any mix and for any books, that bring the most readers within their books' targets. Among equals it takes the cheapest, and then the fewest items. It never shortens loans, changes no list, and buys nothing for a book whose target has passed.

A row's **Show on the chart** opens that book, with its purchases as the what-if. **Copy the order** copies a line for each book with purchases, and the total. It names no reader.

If over 2,000 readers miss their targets, the recommendation is worked out in the background, and the table leaves it out until it's ready. With 30 books of 500 readers that took about 0.2 seconds on a desktop computer, and an edit took about 0.07.

### A list that can't be read

If a saved list can't be read, the page opens on the example, with a notice that offers to download the text exactly as it was, or to discard it. The notice and the text stay until then, through edits, reloads and removed books. If it happens again meanwhile, each text has its own notice.

## Open questions

The brief leaves these open, and this is what was decided.

- **Enter on a date's calendar button only opens the calendar.** It doesn't enter what has been typed or erased, so erasing a date and picking another is one step for Undo. The calendar's Clear counts at once.
- **The target's date can't be blank.** If it's erased, Enter or leaving the field brings it back.
- **The example is untouched only while it's just as this tab showed it,** and is the only book. So the page asks before removing one whose terms or currency have changed, or one that **Show an example** saved before a reload, and **Add a book** keeps it. The budget is no part of the example.
- **The empty book that's left when the only one is removed is another book,** and so is an example that replaces a blank one. So typed names don't carry over to it, and other tabs are told that theirs has gone.
- **The question before a removal says "Remove",** where it used to say "Clear", to match its button.
- **Early and late are bounds, and not odds.** Typical has every print loan come back with the typical lateness. Early and late move every loan by the "give or take", so over a long queue they spread wider than real returns are likely to.
- **A turn on the target's own day meets it.** The cards apply the target to the chosen reader, and the table of books applies it to everyone, on the outlook that the chart shows.
- **Every reader takes either format,** whichever is free first.

## How it estimates

- A turn is the day that a copy is ready for the reader. A print copy then waits to be picked up, is lent, and comes back, which is never sooner than the next day.
- A print copy's *late day* is its due date, plus the lateness, plus the give or take. Before that day, every outlook counts from the real due date, even if the copy is overdue, and never gives a day before today.
- **A limit:** from its late day on, nobody can know when a copy will be back. Early has it back today, and typical and late count it as due today, so its dates move on each day. Remove a copy that's lost.
- While the open book has a print copy that's overdue and has reached its late day, the card warns that its dates count on that copy, whoever is chosen, and the note ends with "A copy is overdue, so it may be later." The card names the most overdue, or the first in the list on a tie. A license never brings the warning, and it changes no date or recommendation.
- A license is an electronic copy. It needs no picking up, and can come back early but never late. Its "loans left" don't include the one that it's on now.
- A new print copy has to be delivered, and a new license works at once. Shorter loans only apply to those that haven't begun.
- Renewals, closed days, suspended holds and licenses that expire by date aren't counted.
- A book has up to 500 readers. Someone who waits for two books counts once for each.

## The rules, and what's proved

These are proved for every list, date, outlook and what-if, except where a line says "only tested". The buttons, what's drawn on the screen, and saving are only tested.

**The estimated dates,** in [promises.stet](site/src/promises.stet) and [timetable.stet](site/src/timetable.stet):

- **Readers are served in queue order.** Nobody's turn comes before that of someone ahead of them.
- **No copy is lent to two people at once,** or before it's expected back from whoever has it now. On the typical and late outlooks, no copy is passed on before its due date.
- **An electronic copy never exceeds its allowed loans,** whether the library has it or would buy it.
- **Adding a copy never makes anyone's turn later.** Nor does buying more of either kind, or cutting loans further. That's because a loan's length depends on the copy and never on the reader, so a new copy can't disturb the others.
- The day that each copy is first free, and the length of each loan, follow "How it estimates". So every copy is counted on to come back, however overdue it is. A loan begins on the day that its copy is first free, or that an earlier reader brings it back.
- Each turn comes as soon as the copies allow, once everyone ahead has been served. Everyone gets a turn if the library owns a print copy.
- The early date is never after the typical one, nor that after the late one, however overdue a copy is.
- If a print copy that's out now is as late as usual, within the give or take, it's back between its early and late days. That the same goes for every later turn is only tested.
- A copy's expected return date stays the same from day to day, until that date passes or its late day comes.
- **A long overdue copy is always found,** in [forecast.stet](site/src/forecast.stet). It's the print copy that's most overdue, or the first of equals, among those that have reached their late day, and its days overdue are exact. If there's none, every print copy that's out is counted from its real due date. That the card and the note warn of the one that's found is only tested.

**The chart,** in [chart.stet](site/src/chart.stet):

- Its bars are those same loans, each in its own copy's row, with the right days on the hold shelf and overdue. None covers another or the present loan, or runs past the chart's last day.
- A license is marked as expired just when the bars that are drawn use up its loans, and where the last one ends.

**The cards,** in [advice.stet](site/src/advice.stet) and [options.stet](site/src/options.stet):

- The number on each card meets the chosen reader's target on the chart's outlook, and no smaller change does. Loans are never cut below the shortest allowed.
- "Not enough" means that no number of copies would do, or no loan length down to the shortest allowed. It's only said of print copies if they'd arrive after the target, and of licenses if the target has passed.
- Each bar has the estimated wait at its amount, and none is longer than the one to its left. The first is for no change, and the amount that's needed has the first bar that meets the target.
- Costs are exact to the cent. "Cheaper to buy" goes to the lower total, and only if both kinds can meet the target. No number of the other kind would meet it as cheaply, though a mix of the two might.

**The table of books,** in [standing.stet](site/src/standing.stet) and [order.stet](site/src/order.stet):

- The readers who are counted as missing the target are just those whose own dates are after it or never come, with the purchases and without. The longest wait is the last reader's.
- Each book's cost is exact to the cent, and the totals are the sums of the rows.

**The recommendation,** in [spending.stet](site/src/spending.stet) and [sharing.stet](site/src/sharing.stet):

- **It never costs more than the budget.**
- **No purchases within the budget would bring more readers within their targets,** or as many for less, or as many for the same money with fewer items. That's on the chart's outlook, and another outlook may need more. It covers every mix of up to 501 print copies and 501 licenses for each book, which is more than one for each reader.
- It never shortens loans, and buys nothing for a book whose target has passed or whose readers are all in time.

**The books,** in [library.stet](site/src/library.stet), which is the only file that can change them:

- **Editing, adding or removing a book changes no other,** nor the currency or the budget, and the books stay in order. That an edit is kept in its own book is only tested.
- An added book is empty, and copies another book's terms, prices and target. It's refused just when there are already 30. Removing the only book leaves a new one, with the same terms, prices and target.
- Each book has its own id, a hidden number that tells it from others with the same title. A new book never gets a removed one's id.
- **Undo and Redo restore every book, the currency and the budget as they were.** What's proved is that a version is put back whole. That they pick the right version is only tested.

**A book's list,** in [waitlist.stet](site/src/waitlist.stet), which is the only file that can edit the queue or the copies:

- Each reader and each copy has its own id too. A new one never gets an id that's marked as used. That each save marks them is only tested.
- Adding readers puts them at the back, and shrinking the queue takes them from there. Renaming, removing or moving a reader affects that one alone, and leaves the others in order.
- Removing a copy, or setting its due date or its loans left, changes no other. A return just blanks the due date.
- **A loan takes just the first reader out of the queue,** and the others keep their order. It makes that copy due after the book's loan length, takes one loan off a license, and changes no other copy.
- **No loan is made of a print copy that has a due date, a license before its due date, or a license with no loans left.** Any other copy is lent if someone is waiting, unless it would be due after the year 9999. A loan that's refused changes nothing.
- None of those edits changes anything else.

### Where the proofs stop

- No proof says that the page asks about the right book, reader, what-if, budget, outlook and day, or shows the latest answer in the right place, or that a button makes the right edit.
- No proof covers saving. A browser that's killed, and not closed, can lose its last changes, loans among them.
- A rule holds whenever its calculation gives an answer. Working out the dates is proved never to hang or crash, given enough memory. The chart's layout, the cards' numbers and the sharing of the budget are proved never to hang. For the rest, that it doesn't hang or crash is only tested.
- The proofs take Stet's count of the days between two dates on trust.

## Known gaps in the fields

None of these saves a wrong entry.

- After `1 2` is refused, typing `12` over it is refused too, until the field has been left. Readers waiting doesn't have this gap, but the other fields for numbers do.
- If the down arrow has taken the count below a named reader, and a count that's then typed is refused, leaving the field can take the notice away with it.
- If a day has been typed and not entered, clicking that same day in the calendar tells the page nothing. It counts on Enter or on leaving the field.

## What's checked, and not proved

- A saved list is checked each time that it's read. If any book has a number out of range, over 500 readers or a repeated id, or there are over 30 books, the whole text counts as one that can't be read.
- A comparison checks that its reader is in the queue, or joining it.
- The compiler refuses code that makes a request, loads an address or links to one ([package.stet](package.stet)), which keeps the lists on the device.

## What's only tested

- **That returns within the "give or take" put every turn between its early and late dates.** A desk is simulated a day at a time, with overdue and shelved copies, and with what-ifs. It counts each return from its real due date. A license comes back within the same range, but never late. Random mixes of early and late returns have to land between those dates, and each outlook has to match the desk loan for loan. For that match alone, a copy whose late day has come is given the due date that the outlook assumes.
- **All that the page shows:** the dates, prices, chart, bars, tables, totals, note and order. Page tests read those back, and compare them with answers that were worked out by hand. That includes the chart's scale and ticks, and the wording of dates and money.
- That the page's controls make the right edits, and that the chosen reader stays chosen. Random edits to the queue are compared with a plain list.
- That **Returned** and **Lend** act on their own copy with today's date, are disabled when they should be, keep the focus in the row, and are each one step for Undo. Random presses in two tabs are compared with a plain shelf. That a double click or a held key is one press, and that the notice names who really got the copy, even after a change in another tab that this one hasn't heard of.
- That each tab stays on its book, and that Undo and Redo open the right one. Random steps in two tabs are compared with a plain list of books.
- That no field's unfinished entry lands in another book when its own is removed, even if the tab hasn't heard of that.
- That a recommendation for an earlier budget isn't shown while the next is being worked out. Its speed was measured by hand.
- Saving and reading back, a list from before there were books, a change of date overnight, and the fit on a phone, with names of any length.
- That no book gives out an id twice, through random steps in two tabs. And that Undo and Redo never erase another tab's change, even one that this tab hasn't heard of. A browser has no lock on its storage, so of two saves within a few milliseconds, one can still be lost.
- That neither **Remove this book** nor **Show an example** replaces saved readers or copies without a yes to a question about that very list, that **Add a book** replaces only an untouched example, and that a removed book's names leave the browser's storage.
- That each text that can't be read is announced and kept until it's discarded, through random steps in two tabs, and that discarding one takes no good list with it.
- That only a finished date or count is saved, whatever keys led to it, and that typed names stay in their field until they've joined the queue.
- That a date or a number that's refused changes nothing, and that one that's accepted is the same in its field and in the saved list. Each kind of field is tried with real keys, after erasures, arrows and refused entries.
- That a day from the calendar is saved at once, and that Escape saves nothing, whether the mouse, Enter or Space opened it.
- That Undo goes back through 1,100 random changes, one by one. Its cost was measured by hand: with 30 books of 500 readers, each step keeps about 4 KB, and edits were no slower after 2,400.
- That the keyboard can reach all that the chart's tooltips say, and that the chosen bar stays in sight.
- That the Queue, Copies and Loans tabs, and the controls under them, keep their height and can be scrolled to, with long lists and in windows down to 200 pixels high.
- That the amounts under a card's bars are at least 6 pixels apart, and the waits above them don't overlap.
- That the target's line passes behind the chart's words. The focus rings in the queue, and round a copy's two buttons, were only checked by eye.
- What each field says of a number that it refuses, and that a refused date brings just one notice.

## The code

It's in site/src, with each file's tests and styles beside it. [site/catalogs/en.json](site/catalogs/en.json) rewords Stet's notices for a number that the browser accepts and a field doesn't.

| | |
|-|-|
| Rules | `library` holds the books, `waitlist` is what's entered for one, `forecast` turns that into days, `schedule` lends the copies, `options` compares the changes, `chart` lays out the drawing, `ladder` chooses a card's bars, `standing` counts who misses a target, `sharing` shares the budget, and `order` adds up the result. `promises`, `timetable`, `advice` and `spending` state the rules, and never run. The lemmas are in proofs/ |
| State | `desk`, and `purse` for the recommendation |
| Views | `app`, `unread_notice`, `book_bar`, `answer`, `entries` and its three editors, `date_field`, `timeline`, `what_if`, `comparison`, `option_card`, `everyone`, `all_books` and `budget_bar`. `fields` gives a handler its field's element |

It uses Stet's look, icons, dialog, tabs, toasts, tooltips, sortable, data_table and undo. It leaves these:

- **menus** and **combobox** suit options with markup, or too many to scan. There are at most 30 titles, which suit the browser's own select, on a phone too.
- **zoomable** scales a whole picture. The chart scrolls instead, so that its dates and the copies' names stay in sight.
- **data_table's grid** edits cells as a spreadsheet does. A copy has only a date and a count, which suit plain fields and the browser's date picker.
