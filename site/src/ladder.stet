// Labels the bars on a card, and chooses as many of them as those labels leave room for.
import ./forecast { Extra, loan_days }
import ./options { Lever, Option, Rung, is_rising }
import ./waitlist { Terms }

pub fn amount_label(lever: Lever, steps: Extra, terms: Terms) -> Text {
  if lever is :shorter_loans { "{loan_days(terms, lever.alone(steps))}" } else { "+{steps}" }
}

pub fn wait_label(wait: Int?) -> Text {
  if wait is some(days) { "{days}" } else { "never" }
}

// This goes by the characters in the longest labels, and is for a card at its narrowest, where the
// bars share 186 pixels. The amounts need more room than the waits, since they're all on one line.
table bars_that_fit(amount_size: Size, wait_size: Size) -> Int {
  0..=2 | 0..=2 => 8
  0..=2 | 3     => 7
  0..=3 | 0..=4 => 6
  _     | 0..=5 => 5
  _     | 6     => 4
  _     | _     => 3
}

pub fn rungs_to_draw(option: Option, terms: Terms) -> List<Rung> {
  // The bar for changing nothing, which comes first, and the one that's needed are always drawn.
  claim every at, rung in option.rungs {
    if at == 0 or rung.steps == option.needed { result.has(rung) }
  }

  // So is the last. No bar is made up, repeated or out of order.
  claim if option.rungs.last() is some(last) { result.has(last) }
  claim every rung in result { option.rungs.has(rung) }
  claim if is_rising(option.rungs) { is_rising(result) }

  room = bars_that_fit(
    option.rungs.map(rung => amount_label(option.lever, rung.steps, terms).size).max() else 0,
    option.rungs.map(rung => wait_label(rung.wait).size).max() else 0,
  )

  // A long enough stride leaves three rungs at most, and there's always room for those.
  var stride = 1
  while thinned(option, stride).size > room { stride += 1 }
  thinned(option, stride)
}

// Keeps one rung in every `stride`, along with the last and the one that's needed.
fn thinned(option: Option, stride: Int) -> List<Rung> {
  require stride >= 1

  var kept = List<Rung>()
  for at, rung in option.rungs {
    if at % stride == 0 or at == option.rungs.size - 1 or rung.steps == option.needed {
      kept.push(rung)
    }
  }

  kept
}
