// The recommendation for the books and the budget as they are now.
import worker
import ./desk
import ./library { Budget }
import ./order { Order, order_for }
import ./sharing { Needs, Purchase, share }
import ./standing { need_of }

// The work grows as the square of the readers who need help. This many take a few milliseconds,
// and more would hold up each edit, so those go to a worker.
const most_readers_at_once = 2000

data Question { needs: Needs, budget: Budget? }
data Answer { question: Question, purchases: List<Purchase> }

live question = Question { needs: desk.situations.map(now => need_of(now)), budget: desk.budget }
live is_quick = @question.needs.sum(need => need.readers) <= most_readers_at_once
var from_worker: Answer? = none

// An answer to an earlier question might be over the budget, so it's never shown.
live purchases: List<Purchase>? = if @is_quick {
  share(@question.needs, @question.budget)
} else if @from_worker is some(answer) and answer.question == @question {
  answer.purchases
} else {
  none
}

// This is none while it's being worked out.
pub live recommended: Order? = @purchases.map(found => order_for(desk.situations, found))

task ask_a_worker {
  run while not @is_quick
  restart on @question

  // The worker's script can't be loaded if the device has gone offline.
  asked = @question
  found =
    await worker.run(() => share(asked.needs, asked.budget)) else share(asked.needs, asked.budget)
  @from_worker = Answer { question: asked, purchases: found }
}
