# Reviews

## 2027-01-09, of 4432b74

The built page was driven in Chromium. There's one bug, and it's in Undo. No estimate or total was found to be wrong.

### What was tried

- 200 random sets of one to three books, with loans, returns, overdue copies, spent licenses, ties, free copies and targets that have passed. The dates, cards, buttons and notices were compared with a separate model, and the recommendation's totals with a search of every purchase. Nothing differed.
- Double clicks and double taps, unfinished dates, refused numbers, titles with markup, emoji and Hebrew, a loan just after midnight in Auckland, and a phone's screen.
- Undo and Redo across books and through a removal, a second tab, saved text that's cut short or from a later version, and full storage, which the page announces.
- 30 books of 500 readers, with up to 40 copies each. Loading and editing took about a second at most, with the recommendation.

### Bug: Undo loses a removed book after 200 more changes

**Input.** In one tab, with no reload:

1. Change the example's title to "Dune". Press **Add a book**, and call that one "Emma".
2. Open Dune, press **Remove this book**, and confirm.
3. In Emma's **Readers waiting**, press the up arrow 205 times, as holding it for some seconds does.
4. Press Undo until it's disabled.

**The right answer.** Dune comes back, with its 14 readers and 4 copies. The question in step 2 says "Undo can bring it back, until the page is reloaded or another tab changes anything", and README.md says the same of every change. Neither gives any other limit.

**What the page did.** Undo was disabled after 200 presses, with 5 readers still in Emma's queue. Dune was gone for good, and nothing had said that it would be. Each return and each loan is a change too, so a hundred of each would use up as many steps.

### For the owner to decide

Each of these was seen. They may be deliberate, or beyond the page's control, but they could hurt a user.

1. **A browser that's killed loses loans that the page had announced.** Lend a copy, lend another 8 seconds later, and kill the browser 40 seconds after that. When it's opened again, the second copy is free, its license has the loan back, and its reader is first in line, with no notice. A lone loan was lost 3 seconds after its press. A browser that's closed in the usual way keeps its lists. README.md says that each change is saved, and doesn't name this gap.
2. **A copy that's long overdue is counted on as if it were due today.** With one reader, the default terms and one print copy that's 60 days overdue, the card says today, in 3 days and in 7 days. One that's 400 days overdue is counted on too, in the dates and in the recommendation. The Copies tab says how overdue it is, but the card has no warning. The dates also jump: the late one is tomorrow at 6 days overdue, and in 7 days at 7. README.md names this limit, and says to remove a lost copy.
3. **Of two saves at the same moment, one is lost.** Two tabs, on different books, pressed **Lend** at the same instant, by script. Both said that the copy was lent, but only one loan was kept, and neither warned. README.md names this gap, and one person is unlikely to meet it.
4. **"Cheaper to buy" isn't always the cheapest.** On the example it marks 4 print copies at $112, while 2 print copies and a license meet the target for $111. README.md says that a mix may be cheaper, and the table of books does recommend this one.
5. **Two books can be shown under one name.** Books titled "Dune", "Dune" and "Dune (book 2)" are listed as "Dune (book 1)", "Dune (book 2)" and "Dune (book 2)", in the menu and the table.
