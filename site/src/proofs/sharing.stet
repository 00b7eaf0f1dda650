// Why no order is lighter than the tables say, and why the lightest is the best.
part of sharing

// Nothing that helps this many of the book's readers is lighter than this purchase.
spec fn is_lightest(purchase: Purchase, need: Need, readers: Int) -> Bool {
  purchase.need == need
    and purchase.plan.days_cut == 0
    and purchase.items() <= readers <= purchase.helped()
    and every other: Purchase {
      if other.need == need and other.helped() >= readers { purchase.weight() <= other.weight() }
    }
}

spec fn is_menu(menu: [Purchase], need: Need) -> Bool {
  every readers, purchase in menu { is_lightest(purchase, need, readers) }
}

spec fn are_menus(menus: [List<Purchase>]) -> Bool {
  every menu in menus {
    menu.size > 0 and menu.size == menu[0].need.readers + 1 and is_menu(menu, menu[0].need)
  }
}

// Each entry is the least that an entry of the earlier table and one of the menu can add up to.
spec fn is_combined(table: [Int], before: [Int], menu: [Purchase]) -> Bool {
  before.size > 0
    and table.size == before.size + menu.size - 1
    and (every earlier in 0..before.size {
      every here in 0..menu.size {
        table[earlier + here] <= before[earlier] + menu[here].weight()
      }
    })
    and every readers in 0..table.size {
      any here in 0..menu.size {
        0 <= readers - here < before.size
          and table[readers] == before[readers - here] + menu[here].weight()
      }
    }
}

spec fn are_tables_for(tables: [List<Int>], menus: [List<Purchase>], books: Int) -> Bool {
  0 <= books <= menus.size
    and books < tables.size
    and tables[0] == [0]
    and every at in 0..books { is_combined(tables[at + 1], tables[at], menus[at]) }
}

// Take one useful copy out of any purchase, and the menu has a match for what's left.
proof fn one_more_copy_is_best(menu: [Purchase], need: Need, best: Purchase) {
  spec readers = menu.size

  require 0 < readers <= need.readers and is_menu(menu, need)
  require best.weight()
    <= menu[max(readers - need.license.serves, 0)].weight()
      + need.license.price.units * cent_weight
      + 1
  require need.print.serves == 0
    or best.weight()
      <= menu[max(readers - need.print.serves, 0)].weight()
        + need.print.price.units * cent_weight
        + 1

  claim every other: Purchase {
    if other.need == need and other.helped() >= readers { best.weight() <= other.weight() }
  } by {
    if other.plan.licenses > 0 {
      spec rest = Purchase { need, plan: Plan { ..other.plan, licenses: other.plan.licenses - 1 } }
      prove menu[max(readers - need.license.serves, 0)].weight() <= rest.weight()
    } else {
      spec rest = Purchase {
        need,
        plan: Plan { ..other.plan, print_copies: other.plan.print_copies - 1 },
      }

      prove menu[max(readers - need.print.serves, 0)].weight() <= rest.weight()
    }
  }
}

proof fn nothing_is_lighter(menus: [List<Purchase>], tables: [List<Int>], rival: [Purchase]) {
  require are_menus(menus) and are_tables_for(tables, menus, rival.size)
  require every at, purchase in rival { purchase.need == menus[at][0].need }

  spec helped = rival.sum(it => it.helped())
  claim 0 <= helped < tables[rival.size].size
  claim tables[rival.size][helped] <= rival.sum(it => it.weight())

  decreases rival.size

  if rival.last() is some(last) {
    spec books = rival.size - 1
    nothing_is_lighter(menus, tables, rival[..books])
    prove menus[books][last.helped()].weight() <= last.weight()
  }
}

proof fn weights_add_up(purchases: [Purchase]) {
  spec items = purchases.sum(it => it.items())
  claim purchases.sum(it => it.weight()) == purchases.sum(it => it.cents()) * cent_weight + items
  claim 0 <= items <= purchases.size * 1002
}
