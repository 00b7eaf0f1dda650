// The recommendation for the books and the budget as they are now.
import ./desk
import ./order { order_for }
import ./sharing { Needs, share }
import ./standing { need_of }

live needs: Needs = desk.situations.map(now => need_of(now))
live purchases = share(@needs, desk.budget)
pub live recommended = order_for(desk.situations, @purchases)
