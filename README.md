# When Is My Turn

This is a waiting list calculator for libraries. "Fourteenth in line" means little to a student with an essay due, so the page turns a place in line into dates. It also says what it would take to bring those dates forward, and shares one budget among your books. It runs in the browser with no server, and the lists stay on the device.

## Try it

The page is written in Stet, and needs Node 22.15 or later. Run this, and open http://127.0.0.1:8080.

    stet run --watch

It opens on an example, in which 14 readers wait for three print copies and one license, which is an electronic copy.

1. Read the card at the top. Nadia is 14th in line, and waits 82, 98 or 114 days, on the early, typical and late outlooks.
2. Go down to **Shorten the wait**, where the target is a turn within 42 days. The first card says that 4 more print copies would meet it, for $112.
3. Press that card's **Show on the chart**. The chart draws each copy passing from reader to reader, and Nadia's turn comes 62 days sooner.

For a book of your own, press **Add a book**. Enter its **Queue** as a count or as names, its **Copies** with their due dates, and the terms of its **Loans**. Then choose a reader by the slider, the chart or the table, and copy a note to send them.

## What's proved, and what's only tested

These promises are proved for every list, date, outlook and what-if:

- Readers are served in queue order, and no copy is lent to two people at once.
- A license never exceeds its allowed loans.
- Adding a copy never makes anyone's turn later.
- Each card gives the smallest change that meets the target.
- The recommendation stays within the budget, and no purchases within it would bring more readers within their targets.
- An edit to one book changes no other.

The proofs cover the calculations, and not the page around them. It's only tested that the page asks about the right book, reader, what-if, budget, outlook and day, that it shows the latest dates, prices and drawings correctly and in the right place, that a button makes the right edit, and that the lists are saved. It's also only tested that returns within the "give or take" put every turn between its early and late dates.

The rules below say which of the two applies to each. The page's [limits](#limits) come after them.

## The rules

### The estimates

A turn is the day that a copy is ready for the reader. Every reader takes either format, whichever is free first. The estimates make these assumptions:

- A print copy waits to be picked up, is lent, and comes back, which is never sooner than the next day. A license needs no picking up, and can come back early but never late. Its "loans left" don't include the one that it's on now.
- Typical has every print loan come back with the typical lateness. Early and late move every loan by the "give or take".
- A print copy's *late day* is its due date, plus the lateness, plus the give or take. Before that day, every outlook counts from the real due date, even if the copy is overdue, and never gives a day before today. From that day on, early has it back today, and typical and late count it as due today.
- A new print copy has to be delivered, and a new license works at once. Shorter loans only apply to those that haven't begun.

These are **proved,** in [promises.stet](site/src/promises.stet), [timetable.stet](site/src/timetable.stet) and [forecast.stet](site/src/forecast.stet):

- The day that each copy is first free, and the length of each loan, follow those assumptions. A loan begins on the day that its copy is first free, or that an earlier reader brings it back.
- Nobody's turn comes before that of someone ahead of them, and each comes as soon as the copies then allow. Everyone gets a turn if the library owns a print copy.
- No copy is lent to two people at once, or before it's expected back from whoever has it now. On the typical and late outlooks, none is passed on before its due date.
- A license never exceeds its allowed loans, whether the library has it or would buy it.
- Adding a copy, buying more of either kind or cutting loans further never makes anyone's turn later.
- The early date is never after the typical one, nor that after the late one, however overdue a copy is.
- If a print copy that's out now is as late as usual, within the give or take, it's back between its early and late days.
- A copy's expected return date stays the same from day to day, until that date passes or its late day comes.
- A long overdue copy is always found, with its exact days overdue. Among the overdue print copies that have reached their late day, it's the most overdue, or the first in the list on a tie. If there's none, every print copy that's out is counted from its real due date.

These are **only tested:**

- Returns within the give or take put every later turn between its early and late dates too. The tests simulate a desk a day at a time, and each outlook has to match it loan for loan. For that match alone, a copy whose late day has come is given the due date that the outlook assumes.
- While the open book has a long overdue copy, the card names it in a warning, whoever is chosen, and the note ends with "A copy is overdue, so it may be later." The warning changes no date or recommendation.
- The card and the note give the chosen reader's three dates, and a line under the chart says which copy they get. The slider's last stop is someone who joins today.
- The chosen reader stays chosen as the queue moves. While they're out of it, the page goes back to the last in line.
- A page that's left open overnight counts from the new day.

### The chart and the cards

A target is a number of days or a date, and a turn on its own day meets it. Three cards say how many print copies or licenses would meet it, or how short the loans would have to be. They go by the chosen reader, on the chart's outlook.

These are **proved,** in [chart.stet](site/src/chart.stet), [advice.stet](site/src/advice.stet) and [options.stet](site/src/options.stet):

- The chart's bars are the estimated loans, each in its own copy's row, with the right days on the hold shelf and overdue. None covers another or the present loan, or runs past the chart's last day.
- A license is marked as expired just when the bars that are drawn use up its loans, and where the last one ends.
- The number on each card meets the target, and no smaller change does. Loans are never cut below the shortest allowed.
- "Not enough" means that no number of copies would do, or no loan length down to the shortest allowed. It's only said of print copies if they'd arrive after the target, and of licenses if the target has passed.
- Each of a card's bars has the estimated wait at its amount, and none is longer than the one to its left. The first is for no change, and the amount that's needed has the first bar that meets the target.
- Costs are exact to the cent. "Cheaper to buy" goes to the lower total, and only if both kinds can meet the target. No number of the other kind would meet it as cheaply, though a mix of the two might.

These are **only tested:**

- **What if** tries any mix of the three changes on the chart, without changing the list.
- A card has fewer bars when their numbers are long. Their amounts are at least 6 pixels apart, and their waits don't overlap.
- The chart is drawn to one scale, the chosen bar stays in sight, and the target's line passes behind the words. The keyboard can reach all that the tooltips say.

### All books, and the budget

The last table applies each book's target to all of its readers, on the chart's outlook and with no what-if. Someone who joins today isn't counted, and someone who waits for two books counts once for each. The budget is from 0 to 1,000,000, to the cent, and blank means no limit.

These are **proved,** in [standing.stet](site/src/standing.stet), [order.stet](site/src/order.stet), [spending.stet](site/src/spending.stet) and [sharing.stet](site/src/sharing.stet):

- The readers who are counted as missing the target are just those whose own dates are after it or never come, with the purchases and without. The longest wait is the last reader's.
- Each book's cost is exact to the cent, and the totals are the sums of the rows.
- The recommendation never costs more than the budget.
- No purchases within the budget would bring more readers within their targets, or as many for less, or as many for the same money with fewer items. Another outlook may need more. This covers every mix of up to 501 print copies and 501 licenses for each book, which is more than one for each reader.
- The recommendation never shortens loans, and buys nothing for a book whose target has passed or whose readers are all in time.

These are **only tested:**

- The rows are in the order that the books were added, and a title opens its book. A row's **Show on the chart** opens it with its purchases as the what-if. The recommendation changes no list.
- **Copy the order** copies a line for each book with purchases, and the total. It names no reader.
- If over 2,000 readers miss their targets, the recommendation is worked out in the background. The table leaves it out until it's ready, and never shows one for an earlier budget.

### The queue, the copies and loans

These are **proved,** in [waitlist.stet](site/src/waitlist.stet), which is the only module that can edit the queue or the copies:

- Adding readers puts them at the back, up to 500 in all, and shrinking the queue takes them from there. Renaming, removing or moving a reader affects that one alone, and leaves the others in order.
- Removing a copy, or setting its due date or its loans left, changes no other. A return just blanks the due date.
- A loan takes just the first reader out of the queue, and the others keep their order. It makes that copy due after the book's loan length, whatever the pickup time or the lateness. It takes one loan off a license, and changes no other copy.
- No loan is made of a print copy that has a due date, however overdue, or of a license before its due date or with no loans left. Any other copy is lent if someone is waiting, unless it would be due after the year 9999. A loan that's refused changes nothing.
- None of those edits changes anything else.
- Each reader and each copy has its own id, a hidden number that tells it from others. A new one never gets an id that's marked as used.

These are **only tested:**

- Each save marks the ids that have been used, so none is given out twice.
- **Returned** is disabled while a copy's date is blank, and **Lend** while it can't be lent or nobody is waiting. A loan counts from the day of the press, whatever the what-if.
- After a loan, a notice says who got the copy, even if another tab has just changed the queue. Their name isn't kept.
- A press is one step for Undo, and keeps the outlook, the what-if and the chosen reader. A double click or a held key is one press. The focus goes to the pair of buttons, and Tab goes on to the other, so that a repeated Enter can't return and lend a copy down the whole queue.

### The books

The page keeps up to 30 books. Each has its own title, queue, copies, terms, prices and target, and they share the currency.

These are **proved,** in [library.stet](site/src/library.stet), which is the only file that can change the books:

- Editing, adding or removing a book changes no other, nor the currency or the budget, and the books stay in order.
- An added book is empty, and copies another book's terms, prices and target. It's refused just when there are already 30. Removing the only book leaves a new one, with the same terms, prices and target.
- Each book has its own id, and a new book never gets a removed one's.
- A version that Undo or Redo puts back is put back whole, with every book, the currency and the budget.

These are **only tested:**

- **Add a book** opens one with the open book's terms, prices and target. It replaces an untouched example.
- The example is untouched only while it's the only book, and is just as this tab showed it. So one whose terms or currency have changed isn't, and nor is one that **Show an example** saved before a reload. The budget is no part of it.
- The menu at the top switches books. That keeps the outlook, chooses the last in line and drops the what-if. A title that's blank or repeated is shown with its place, as in "Dune (book 3)".
- **Remove this book** asks first, giving the title and the numbers of readers and copies, unless it's the untouched example or has no readers and no copies. If another tab has changed that book by the time you confirm, it asks again. Then the first book opens, which is an empty one if that was the only one. A removed book isn't kept on the device, so only Undo can bring it back.
- **Show an example** is offered while the only book is blank. It asks in the same way if another tab has just filled that book.
- Each tab stays on its own book, through reloads too. If another tab removes that book, the page says so and opens the first.
- An edit is kept in its own book, and what you were typing never lands in another. Names that are yet to be added wait in their field, with their own book.
- A book that takes the place of the only one, whether it's empty or the example, is another book. So typed names don't carry over to it, and other tabs are told that theirs has gone.

### The fields

These are all **only tested:**

- What you type or erase takes effect when you press Enter or leave the field, and a reload loses it until then. Only a finished date or count is saved, whatever keys led to it.
- A number or a date that's refused changes nothing, and one notice says what would do. A price or the budget has at most two decimal places, and other numbers are whole.
- A number's arrow counts at once, unless it would drop a named reader.
- A due date that's entered wholly blank puts its copy on the shelf. The target's date can't be blank, so Enter or leaving the field brings it back. Escape brings back any date that has just been erased.
- A day from the calendar counts at once, however that was opened, and so does its Clear. Escape there saves nothing. Enter on the calendar's button only opens it, so erasing a date and picking another is one step for Undo.
- The page fits a phone, with names of any length. The Queue, Copies and Loans tabs, and the controls under them, keep their height and can be scrolled to, with long lists and in windows down to 200 pixels high.

### Saving, and Undo

These are **only tested:**

- Each change is saved. It can be undone until the page is reloaded or another tab changes anything, however many changes follow it. Undo and Redo never erase another tab's change, even one that this tab hasn't heard of.
- Undo and Redo cover every book and the budget, and open the book that they change. If they take the open book away, the first one opens.
- A list that was saved before there were books opens as the first one.
- If a saved text can't be read, the page opens on the example, with a notice that offers to download the text exactly as it was, or to discard it. The notice and the text stay until it's discarded, through edits, reloads and removed books. Each such text has its own notice, and discarding one takes no good list with it.

These are **checked, and not proved:**

- A saved text is checked each time that it's read. If any book has a number out of range, over 500 readers or a repeated id, or there are over 30 books, the whole text can't be read.
- The compiler refuses code that makes a request, loads an address or links to one ([package.stet](package.stet)), which keeps the lists on the device.

## Limits

The estimates have these limits:

- Early and late are bounds, and not odds. Over a long queue they spread wider than real returns are likely to.
- Every copy is counted on to come back, however overdue it is. From its late day on, nobody can know when, so its dates move on each day. Remove a copy that's lost.
- Renewals, closed days, suspended holds and licenses that expire by date aren't counted.

Saving has these:

- A browser that's killed, and not closed, can lose its last changes, loans among them.
- A browser has no lock on its storage, so if two tabs save within a few milliseconds, one save can be lost.
- A version of the page from before there were books treats them as a text that can't be read.

The fields have these:

- A count that's lowered and raised again loses names with no notice, though Undo restores them.
- Retyping the same number of days leaves the target a date, which goes on drawing nearer.
- After `1 2` is refused, typing `12` over it is refused too, until the field has been left. That goes for every number but Readers waiting.
- If the down arrow has taken the count below a named reader, and a count that's then typed is refused, leaving the field can take the notice away with it.
- If a day has been typed and not entered, clicking that same day in the calendar tells the page nothing. It counts on Enter or on leaving the field.

The rest of the page has these:

- Books titled "Dune", "Dune" and "Dune (book 2)" show two books under one name.
- The chart's bars vanish in high contrast, apart from the chosen reader's.
- A worker's script that stalls holds up a large recommendation.
- Stet's pages are experimental, and this one has only been tried in Chromium. The focus rings in the queue, and round a copy's two buttons, were only checked by eye.

The proofs have these:

- A rule holds whenever its calculation gives an answer. Working out the dates is proved never to hang or crash, given enough memory. The chart's layout, the cards' numbers and the sharing of the budget are proved never to hang. For the rest, that it doesn't hang or crash is only tested.
- A comparison checks on each call that its reader is in the queue, or joining it.
- Stet's count of the days between two dates is taken on trust.

## The code

    stet prove --thorough             # proves the claims
    stet test --thorough --scripts    # runs the tests, some of them in Chromium
    stet release                      # writes the site to site/dist

The code is in site/src. An edit goes from a view to `desk.change`, then to `history.take_step`, and then to `saving.save`.

| Layer | Files |
|-|-|
| Rules | `library` holds the books, and `waitlist` is what's entered for one. Its part `lone_list` reads saves from before there were books. `forecast` turns a list into days, `schedule` lends the copies, `options` compares the changes, `chart` lays out the drawing, and `ladder` chooses a card's bars. `standing` counts who misses a target, `sharing` shares the budget, and `order` adds up the result. |
| Claims | `promises`, `timetable`, `advice` and `spending` state the rules, and never run. They look like copies of the code on purpose, as do the tests' slow models, so keep them apart from it. The lemmas are in site/src/proofs. |
| State | `desk` has the open book and the chosen reader, `history` has Undo, and `saving` keeps the library under `storage_keys`. `unread` has the texts that can't be read, and `removal` asks before a book goes. `example` has the example, `wall_clock` has today's date, and `purse` has the recommendation. |
| Wording | `words` names things and spells out dates and money, and `note` writes a reader's note. [en.json](site/catalogs/en.json) rewords Stet's notices for a refused number. |
| Views | `app` draws `unread_notice`, `book_bar`, `answer`, `entries` with its three editors, `timeline` with `what_if`, `comparison` with `option_card`, `everyone`, and `all_books` with `budget_bar` and `copy_order`. They copy text through `copying`. |
| Fields | `date_field` and `count_field` hold back an unfinished entry by way of `held_entry`, which describes their states. `setting` is a plain field for a number. |

Each file's tests and styles are beside it. The tests that span files are `circulation` for returns and loans, `number_fields`, `overdue`, `tabs` for two tabs at once, `ids` and `layout`. Their shared helpers are in `steps` and `samples`. Page tests read back what's shown and compare it with answers that were worked out by hand, or take random steps and compare the page with a plain model.

Speed was measured by hand, on a desktop computer. With 30 books of 500 readers, a recommendation took about 0.2 seconds and an edit about 0.07. Each step for Undo keeps about 4 KB, and edits were no slower after 2,400.

The page uses Stet's look, icons, dialog, tabs, toasts, tooltips, sortable, data_table and undo. It leaves these:

- **menus** and **combobox** suit options with markup, or too many to scan. There are at most 30 titles, which suit the browser's own select, on a phone too.
- **zoomable** scales a whole picture. The chart scrolls instead, so that its dates and the copies' names stay in sight.
- **data_table's grid** edits cells as a spreadsheet does. A copy has only a date and a count, which suit plain fields and the browser's date picker.
