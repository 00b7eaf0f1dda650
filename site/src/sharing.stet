// Shares a budget among books. This file knows nothing of dates. Each new copy has a timetable of
// its own, so it brings a fixed number of readers within the target, whatever else is bought.
//
// It finds the best way to help each number of one book's readers, then each number of the first
// two books' readers, and so on. The answer helps the greatest number that the budget allows.
import ./forecast { Plan }
import ./library { Budget, max_books }
import ./waitlist { Cost, QueueSize }

// One new copy: how many readers it can serve by the target's day, and its price.
pub data Item { serves: Size, price: Cost }

// `readers` is how many miss the book's target, and could be brought within it.
pub data Need { readers: QueueSize, print: Item, license: Item }
  where readers == 0 or license.serves > 0

pub type Needs = List<Need> where it.size <= max_books

// What to buy for one book.
pub data Purchase { need: Need, plan: Plan }

pub fn Purchase.items(self) -> Int { @plan.print_copies + @plan.licenses }

pub fn Purchase.cents(self) -> Int {
  @plan.print_copies * @need.print.price.units + @plan.licenses * @need.license.price.units
}

// No order has this many items. So the lighter of two is the cheaper, or else has fewer items.
const cent_weight = 32_768

fn Purchase.weight(self) -> Int { @cents() * cent_weight + @items() }

// Gives a purchase for each need. With no budget, there's no limit.
pub fn share(needs: Needs, budget: Budget?) -> List<Purchase> {
  // `tables[books][readers]` is the least weight that helps so many in the first so many books.
  var tables: List<List<Int>> = [[0]]
  for at, need in needs { tables.push(combine(tables[at], weights_of(menu_for(need)))) }

  last = tables[needs.size]
  readers = last.find_last_where(weight => is_within(weight / cent_weight, budget))
    else panic("buying nothing is within any budget")
  trace_back(needs, tables, readers)
}

fn is_within(cents: Int, budget: Budget?) -> Bool {
  if budget is some(limit) { cents <= limit.units } else { true }
}

// The lightest purchase that helps at least none of the book's readers, then one, and so on.
fn menu_for(need: Need) -> List<Purchase> {
  var menu: List<Purchase> = [Purchase { need, plan: Plan {} }]
  for readers in 1..=need.readers {
    var best = copy menu[max(readers - need.license.serves, 0)]
    best.plan.licenses += 1
    if need.print.serves > 0 {
      var in_print = copy menu[max(readers - need.print.serves, 0)]
      in_print.plan.print_copies += 1
      if in_print.weight() < best.weight() { best = in_print }
    }

    menu.push(best)
  }

  menu
}

fn weights_of(menu: [Purchase]) -> List<Int> { menu.map(purchase => purchase.weight()) }

// Adds one book's weights to the table for the books before it.
fn combine(before: [Int], book: [Int]) -> List<Int> {
  List.filled_by(before.size + book.size - 1, readers => {
    here = best_split(before, book, readers)
    before[readers - here] + book[here]
  })
}

// How many of these readers should be this book's. In a tie, the earlier books get more.
fn best_split(before: [Int], book: [Int], readers: Size) -> Size {
  fewest = max(readers - before.size + 1, 0)
  var best = fewest, least = before[readers - fewest] + book[fewest]
  for here in fewest + 1..min(readers + 1, book.size) {
    weight = before[readers - here] + book[here]
    if weight < least { (best, least) = (here, weight) }
  }

  best
}

// The purchases behind one entry of the table for these books.
fn trace_back(needs: [Need], tables: [List<Int>], readers: Size) -> List<Purchase> {
  need = needs.last() else return []
  (earlier, menu) = (needs.size - 1, menu_for(need))
  here = best_split(tables[earlier], weights_of(menu), readers)
  trace_back(needs[..earlier], tables, readers - here) + [menu[here]]
}
