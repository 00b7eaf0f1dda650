// Shares a budget among books. This file knows nothing of dates. Each new copy has a timetable of
// its own, so it brings a fixed number of readers within the target, whatever else is bought.
//
// It finds the best way to help each number of one book's readers, then each number of the first
// two books' readers, and so on. The answer helps the greatest number that the budget allows.
import ./forecast { Plan }
import ./library { Budget, max_books }
import ./waitlist { Cost, QueueSize }

part proofs/sharing

// One new copy: how many readers it can serve by the target's day, and its price.
pub data Item { serves: Size, price: Cost }

// `readers` is how many miss the book's target, and could be brought within it.
pub data Need { readers: QueueSize, print: Item, license: Item }
  where readers == 0 or license.serves > 0

pub type Needs = List<Need> where it.size <= max_books

// What to buy for one book.
pub data Purchase { need: Need, plan: Plan }

pub fn Purchase.items(self) -> Int { @plan.print_copies + @plan.licenses }

pub fn Purchase.cents(self) -> Int {
  @plan.print_copies * @need.print.price.units + @plan.licenses * @need.license.price.units
}

pub spec fn Purchase.helped(self) -> Int {
  min(
    @plan.print_copies * @need.print.serves + @plan.licenses * @need.license.serves,
    @need.readers,
  )
}

// Loans stay as they are, and there's never more than one new copy for each reader who needs help.
pub spec fn is_modest(purchase: Purchase) -> Bool {
  purchase.plan.days_cut == 0 and purchase.items() <= purchase.need.readers
}

pub spec fn is_for(purchases: [Purchase], needs: [Need]) -> Bool {
  purchases.size == needs.size and every at, purchase in purchases { purchase.need == needs[at] }
}

// Whether the first helps more readers, or as many for less, or for as much with fewer items.
pub spec fn beats(one: [Purchase], other: [Purchase]) -> Bool {
  (helped, other_helped) = (one.sum(it => it.helped()), other.sum(it => it.helped()))
  (cents, other_cents) = (one.sum(it => it.cents()), other.sum(it => it.cents()))
  if helped != other_helped { return helped > other_helped }
  if cents != other_cents { return cents < other_cents }
  one.sum(it => it.items()) < other.sum(it => it.items())
}

pub spec fn is_affordable(purchases: [Purchase], budget: Budget?) -> Bool {
  if budget is some(limit) { purchases.sum(it => it.cents()) <= limit.units } else { true }
}

// No order has this many items. So the lighter of two is the cheaper, or else has fewer items.
const cent_weight = 32_768

fn Purchase.weight(self) -> Int { @cents() * cent_weight + @items() }

// Gives a purchase for each need. With no budget, there's no limit.
pub fn share(needs: Needs, budget: Budget?) -> List<Purchase> {
  claim is_for(result, needs) and is_affordable(result, budget)
  claim every purchase in result { is_modest(purchase) }
  claim every rival: List<Purchase> {
    if is_for(rival, needs) and is_affordable(rival, budget) { not beats(rival, result) }
  }

  claim terminates

  menus = needs.map(need => menu_for(need))

  // `tables[books][readers]` is the least weight that helps so many in the first so many books.
  var tables: List<List<Int>> = [[0]]
  for at, menu in menus {
    invariant tables.size == at + 1 and are_tables_for(tables, menus, at)

    tables.push(combine(tables[at], menu))
  }

  last = tables[needs.size]
  readers = last.find_last_where(weight => is_within(weight / cent_weight, budget))
    else panic("buying nothing is within any budget")
  found = trace_back(menus, tables, needs.size, readers)
  prove every rival: List<Purchase> {
    if is_for(rival, needs) and is_affordable(rival, budget) { not beats(rival, found) }
  } by {
    nothing_is_lighter(menus, tables, rival)
    weights_add_up(rival)
    weights_add_up(found)
  }

  found
}

fn is_within(cents: Int, budget: Budget?) -> Bool {
  if budget is some(limit) { cents <= limit.units } else { true }
}

// The lightest purchase that helps at least none of the book's readers, then one, and so on.
fn menu_for(need: Need) -> List<Purchase> {
  claim result.size == need.readers + 1 and is_menu(result, need)

  var menu: List<Purchase> = [Purchase { need, plan: Plan {} }]
  for readers in 1..need.readers + 1 {
    invariant menu.size == readers and is_menu(menu, need)

    var best = copy menu[max(readers - need.license.serves, 0)]
    best.plan.licenses += 1
    if need.print.serves > 0 {
      var in_print = copy menu[max(readers - need.print.serves, 0)]
      in_print.plan.print_copies += 1
      if in_print.weight() < best.weight() { best = in_print }
    }

    proof one_more_copy_is_best(menu, need, best)
    menu.push(best)
  }

  menu
}

fn weights_of(menu: [Purchase]) -> List<Int> { menu.map(purchase => purchase.weight()) }

// Adds one book's weights to the table for the books before it.
fn combine(before: [Int], menu: [Purchase]) -> List<Int> {
  require before.size > 0 and menu.size > 0
  claim is_combined(result, before, menu)

  book = weights_of(menu)
  List.filled_by(before.size + book.size - 1, readers => {
    here = best_split(before, book, readers)
    before[readers - here] + book[here]
  })
}

// How many of these readers should be this book's. In a tie, the earlier books get more.
fn best_split(before: [Int], book: [Int], readers: Size) -> Size {
  require before.size > 0 and book.size > 0 and readers < before.size + book.size - 1
  claim result < book.size and 0 <= readers - result < before.size
  claim every here in 0..book.size {
    if 0 <= readers - here < before.size {
      before[readers - result] + book[result] <= before[readers - here] + book[here]
    }
  }

  fewest = max(readers - before.size + 1, 0)
  var best = fewest, least = before[readers - fewest] + book[fewest]
  for here in fewest + 1..min(readers + 1, book.size) {
    invariant fewest <= best < here and least == before[readers - best] + book[best]

    weight = before[readers - here] + book[here]
    if weight < least { (best, least) = (here, weight) }
  }

  best
}

// The purchases behind one entry of the table for the first so many books.
fn trace_back(
  menus: [List<Purchase>],
  tables: [List<Int>],
  books: Size,
  readers: Size,
) -> List<Purchase> {
  proved require are_menus(menus) and are_tables_for(tables, menus, books)
  proved require readers < tables[books].size
  claim result.size == books
    and every at, purchase in result { purchase.need == menus[at][0].need and is_modest(purchase) }

  claim result.sum(it => it.weight()) <= tables[books][readers]
  claim result.sum(it => it.helped()) >= readers

  if books == 0 { return [] }
  (before, menu) = (tables[books - 1], menus[books - 1])
  here = best_split(before, weights_of(menu), readers)
  trace_back(menus, tables, books - 1, readers - here) + [menu[here]]
}
