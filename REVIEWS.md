# Reviews

## 2027-01-09, of 4432b74

The built page was driven in Chromium. There's one bug, and it's in Undo. No estimate or total was found to be wrong.

### What was tried

- 200 random sets of one to three books, with loans, returns, overdue copies, spent licenses, ties, free copies and targets that have passed. The dates, cards, buttons and notices were compared with a separate model, and the recommendation's totals with a search of every purchase. Nothing differed.
- Double clicks and double taps, unfinished dates, refused numbers, titles with markup, emoji and Hebrew, a loan just after midnight in Auckland, and a phone's screen.
- Undo and Redo across books and through a removal, a second tab, saved text that's cut short or from a later version, and full storage, which the page announces.
- 30 books of 500 readers, with up to 40 copies each. Loading and editing took about a second at most, with the recommendation.

### Bug: Undo loses a removed book after 200 more changes

**Input.** In one tab, with no reload:

1. Change the example's title to "Dune". Press **Add a book**, and call that one "Emma".
2. Open Dune, press **Remove this book**, and confirm.
3. In Emma's **Readers waiting**, press the up arrow 205 times, as holding it for some seconds does.
4. Press Undo until it's disabled.

**The right answer.** Dune comes back, with its 14 readers and 4 copies. The question in step 2 says "Undo can bring it back, until the page is reloaded or another tab changes anything", and README.md says the same of every change. Neither gives any other limit.

**What the page did.** Undo was disabled after 200 presses, with 5 readers still in Emma's queue. Dune was gone for good, and nothing had said that it would be. Each return and each loan is a change too, so a hundred of each would use up as many steps.

### For the owner to decide

Each of these was seen. They may be deliberate, or beyond the page's control, but they could hurt a user.

1. **A browser that's killed loses loans that the page had announced.** Lend a copy, lend another 8 seconds later, and kill the browser 40 seconds after that. When it's opened again, the second copy is free, its license has the loan back, and its reader is first in line, with no notice. A lone loan was lost 3 seconds after its press. A browser that's closed in the usual way keeps its lists. README.md says that each change is saved, and doesn't name this gap.
2. **A copy that's long overdue is counted on as if it were due today.** With one reader, the default terms and one print copy that's 60 days overdue, the card says today, in 3 days and in 7 days. One that's 400 days overdue is counted on too, in the dates and in the recommendation. The Copies tab says how overdue it is, but the card has no warning. The dates also jump: the late one is tomorrow at 6 days overdue, and in 7 days at 7. README.md names this limit, and says to remove a lost copy.
3. **Of two saves at the same moment, one is lost.** Two tabs, on different books, pressed **Lend** at the same instant, by script. Both said that the copy was lent, but only one loan was kept, and neither warned. README.md names this gap, and one person is unlikely to meet it.
4. **"Cheaper to buy" isn't always the cheapest.** On the example it marks 4 print copies at $112, while 2 print copies and a license meet the target for $111. README.md says that a mix may be cheaper, and the table of books does recommend this one.
5. **Two books can be shown under one name.** Books titled "Dune", "Dune" and "Dune (book 2)" are listed as "Dune (book 1)", "Dune (book 2)" and "Dune (book 2)", in the menu and the table.

## 2027-01-09, second review, of 967e5d7

The released page was driven in Chromium, with real keys and the mouse, where the first review didn't look. There are three bugs, all in fields. No estimate was found to be wrong for the list that was saved. The code hasn't changed, so the bug in Undo above still stands.

### What was tried

- The chart as it's drawn: 80 random books, each through 8 changes of what-if, outlook or reader. Each bar's row, dates and position, the shaded range, the ticks, the target's line and the what-if's verdict matched a separate model.
- Numbers with commas, spaces and other scripts' digits, dates that are erased and retyped, the calendar by mouse and by keyboard, Ctrl+Z, the mouse wheel, a Japanese input method, and pasted names with control characters.
- Dragging readers, also with a name half typed or while another tab removes one. Searching and paging the table of readers, and double clicks on removing a reader or a copy.
- Going Back to the page after another tab's change, storage that's blocked, a list from before there were books, and a worker whose script is missing or stalls.
- The copied note in seven languages' browsers, the copied order, high contrast, and a screen 320 pixels wide.
- 500 copies of one book, and a what-if of 500 licenses. Each step took under a second.

Each case below starts afresh on the example, on January 9, 2027.

### Bug 1: a due date that's erased and mistyped puts the copy on the shelf

**Input.** Choose Amara, and open Copies. In Print 1's **Due back**, erase the month, the day and the year with Backspace, moving between them by the arrows. Without leaving the field, type `02 15 27` and press Enter. `02 30 2027`, and `02 15` with no year, do the same.

**The right answer.** The date is refused, and Print 1 is still due on January 11, so Amara waits 1, 5 and 7 days. README.md says that what you type takes effect on Enter or on leaving the field, that a refused date changes nothing, and that only a finished date is saved, "whatever keys led to it".

**What the page did.** It saved a blank date at the third Backspace. Then it said "Enter the year in full", and the due date was gone, after a reload too. Print 1 is "on the shelf", Amara's turn is "today" on every outlook, and **Lend** is enabled for a copy that someone still has. If the new date is a good one, it's saved, but one Undo gives the blank date and not January 11.

### Bug 2: a refused count still drops readers

**Input.** In **Readers waiting**, type `1 2` or `1,0` in place of 14, and press Enter or Tab.

**The right answer.** The entry is refused, and all 14 readers stay. README.md says that a refused number changes nothing. The same entries change nothing in a license's **Loans left** and in **Loan length**.

**What the page did.** It gave the same refusal as those fields, "You typed 1 2, which this field would take for 12", and saved 12 all the same. Mateo and Nadia left the queue, and `1,0` drops Kofi and Lena too. Undo brings them back until a reload, but the notice reads as if nothing had changed. `2,5` adds 11 readers.

### Bug 3: a day from the calendar doesn't count if the keyboard opened it

**Input.** Choose Amara, and open Copies. In Print 1's **Due back**, press Space to open the calendar, the down arrow to reach January 18, and Enter to pick it.

**The right answer.** January 18 is saved, and Amara waits 6, 7 and 7 days, as she does if the mouse opens the calendar. README.md says "A day from the calendar counts at once".

**What the page did.** The field showed January 18, but the row still said "due in 2 days", and the card 1, 5 and 7 days. A reload brought back January 11. The day only counts after a second Enter, or on leaving the field. The target's date is the same: it showed February 27 beside "42 days", which is February 20.

### For the owner to decide

Each of these was seen. They may be deliberate, but they could hurt a user.

1. **A count that dips and comes back erases names, with no notice.** To make 14 into 18, press Backspace, look at another browser tab, come back, type 8 and press Enter. There are 18 readers, and only Amara has a name, since leaving the tab entered the 1. Likewise, entering 3 by mistake and pressing Ctrl+Z gives 14 readers, 11 of them unnamed. The page's Undo brings the names back until a reload or another tab's change.
2. **Nothing shows whether the target is a date or a number of days.** Set the date to February 8, and then type 30 over the 30 that the days now show. It stays a date. A month later the target has passed, and nothing is recommended for that book.
3. **The chart's bars vanish in high contrast.** With forced colors, only the chosen reader's bar is drawn. The others are just names, and three of the legend's keys are blank.
4. **A stalled connection holds up a large recommendation.** With 3,184 readers who miss their targets, and a worker's script that never arrives, the page still said "Working out what to buy…" after 40 seconds. If the request fails outright, the page works it out by itself.
