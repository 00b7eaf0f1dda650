// What a set of purchases would cost, and do for each book and for all of them.
import ./forecast { Plan, Situation }
import ./options { cost }
import ./sharing { Purchase }
import ./standing { count_missing, missing_with }
import ./waitlist { Price, QueueSize }

pub data Line { plan: Plan, cost: Price, missing_before: QueueSize, missing_after: QueueSize }

// There's a line for each book, even if nothing is bought for it.
pub data Order { lines: List<Line>, cost: Price, missing_before: Int, missing_after: Int }

pub fn order_for(books: [Situation], purchases: [Purchase]) -> Order {
  require purchases.size == books.size
  claim is_order_for(result, books, purchases)

  lines = List.filled_by(books.size, at => line_for(books[at], purchases[at].plan))
  Order {
    lines,
    cost: Price.units(lines.sum(line => line.cost.units)),
    missing_before: lines.sum(line => line.missing_before),
    missing_after: lines.sum(line => line.missing_after),
  }
}

pub spec fn is_order_for(order: Order, books: [Situation], purchases: [Purchase]) -> Bool {
  order.lines.size == books.size
    and purchases.size == books.size
    and order.cost.units == order.lines.sum(line => line.cost.units)
    and order.missing_before == order.lines.sum(line => line.missing_before)
    and order.missing_after == order.lines.sum(line => line.missing_after)
    and every at, line in order.lines { is_line_for(line, books[at], purchases[at].plan) }
}

// `count_missing` claims that these counts agree with the readers' own dates.
pub spec fn is_line_for(line: Line, now: Situation, plan: Plan) -> Bool {
  offers = now.list.offers
  line.plan == plan
    and line.cost.units
      == plan.print_copies * offers.print_price.units + plan.licenses * offers.license_price.units
    and line.missing_before == missing_with(now, Plan {})
    and (if plan.days_cut == 0 { line.missing_after == missing_with(now, plan) })
}

fn line_for(now: Situation, plan: Plan) -> Line {
  claim is_line_for(result, now, plan)

  Line {
    plan,
    cost: cost(now.list.offers, plan),
    missing_before: count_missing(now, Plan {}),
    missing_after: count_missing(now, plan),
  }
}
