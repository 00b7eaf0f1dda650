// What a set of purchases would cost, and do for each book and for all of them.
import ./forecast { Plan, Situation }
import ./options { cost }
import ./sharing { Purchase }
import ./standing { count_missing }
import ./waitlist { Price, QueueSize }

pub data Line { plan: Plan, cost: Price, missing_before: QueueSize, missing_after: QueueSize }

// There's a line for each book, even if nothing is bought for it.
pub data Order { lines: List<Line>, cost: Price, missing_before: Int, missing_after: Int }

pub fn order_for(books: [Situation], purchases: [Purchase]) -> Order {
  require purchases.size == books.size

  lines = List.filled_by(books.size, at => line_for(books[at], purchases[at].plan))
  Order {
    lines,
    cost: Price.units(lines.sum(line => line.cost.units)),
    missing_before: lines.sum(line => line.missing_before),
    missing_after: lines.sum(line => line.missing_after),
  }
}

fn line_for(now: Situation, plan: Plan) -> Line {
  Line {
    plan,
    cost: cost(now.list.offers, plan),
    missing_before: count_missing(now, Plan {}),
    missing_after: count_missing(now, plan),
  }
}
