// The button that copies the recommendation as an order, which names no reader.
import icons { Icon }
import ./copying { copy_to_send }
import ./desk
import ./forecast { Plan }
import ./library { Book }
import ./order { Order }
import ./purse
import ./waitlist { Currency }
import ./words

pub view CopyOrder() {
  <button on.click={copy_order()}><Icon name={icons.clipboard_copy}/>"Copy the order"</button>
}

action copy_order() {
  skip if running

  await until purse.recommended is not none
  order = purse.recommended else panic("that was just waited for")
  await copy_to_send("order", order_text(desk.books, order, desk.currency))
}

fn order_text(books: [Book], order: Order, currency: Currency) -> Text {
  var text = ""
  for at, line in order.lines {
    if line.plan == Plan {} { continue }
    price = words.money(line.cost, currency)
    text.add("{words.title_at(books, at)}: {words.purchases(line.plan)}, {price}\n")
  }

  "{text}Total: {words.money(order.cost, currency)}"
}
