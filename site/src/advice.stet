// What the three cards promise a librarian who spends money by them. None of this runs.
import ./forecast { Extra, Plan, Situation }
import ./ladder { rungs_to_draw }
import ./options { Goal, Lever, cheaper_purchase, compare }
import ./promises { doing_more_delays_nobody, is_no_later }
import ./schedule { capacity }
import ./waitlist { Offers }

part proofs/advice

// Whether the reader's turn would come in time, with this much of one lever.
spec fn is_enough(now: Situation, goal: Goal, lever: Lever, steps: Extra) -> Bool {
  now.wait(lever.alone(steps), goal.place) is some(days) and days <= goal.days
}

pub proof fn a_card_asks_for_just_enough(now: Situation, goal: Goal, card: Size, fewer: Extra) {
  require goal.place <= now.list.readers.size and card < 3

  spec option = compare(now, goal)[card]
  claim if option.needed is some(steps) {
    is_enough(now, goal, option.lever, steps)
      and (fewer >= steps or not is_enough(now, goal, option.lever, fewer))
  }

  // It never asks for loans that are shorter than the library allows.
  claim if option.lever is :shorter_loans and option.needed is some(cut) and cut > 0 {
    now.list.terms.loan_days - cut >= now.list.offers.shortest_loan
  }
}

pub proof fn a_card_draws_its_own_answer(now: Situation, goal: Goal, card: Size) {
  require goal.place <= now.list.readers.size and card < 3

  spec option = compare(now, goal)[card]
  spec bars = rungs_to_draw(option, now.list.terms)

  // The first bar is the wait as things stand.
  claim bars.size >= 1 and bars[0].steps == 0 and bars[0].wait == now.wait(Plan {}, goal.place)
  claim every bar in bars {
    bar.wait == now.wait(option.lever.alone(bar.steps), goal.place)
  }

  // The amount that's needed has a bar, which is the first to meet the target.
  claim if option.needed is some(needed) {
    any bar in bars { bar.steps == needed and goal.is_met_by(bar.wait) }
  }

  claim every bar in bars {
    if goal.is_met_by(bar.wait) { option.needed is some(needed) and bar.steps >= needed }
  }

  // No bar is taller than one to its left.
  claim every later in 0..bars.size {
    every earlier in 0..later { is_no_later(bars[later].wait, bars[earlier].wait) }
  } by {
    doing_more_delays_nobody(
      now,
      option.lever.alone(bars[earlier].steps),
      option.lever.alone(bars[later].steps),
      goal.place,
    )
  }
}

spec fn cents(offers: Offers, lever: Lever, steps: Extra) -> Int {
  steps * if lever is :print_copies { offers.print_price.units } else { offers.license_price.units }
}

pub proof fn the_badge_marks_the_lower_total(now: Situation, goal: Goal) {
  require goal.place <= now.list.readers.size

  spec (offers, options) = (now.list.offers, compare(now, goal))
  spec badge = cheaper_purchase(offers, options)
  claim if options[0].needed is some(copies) and options[1].needed is some(licenses) {
    (badge == some(Lever.print_copies))
        == (cents(offers, :print_copies, copies) < cents(offers, :licenses, licenses))
      and (badge == some(Lever.licenses))
        == (cents(offers, :licenses, licenses) < cents(offers, :print_copies, copies))
  } else {
    badge is none
  }

  claim badge != some(Lever.shorter_loans)
}

// Nobody who follows the badge could have met the target as cheaply with the other kind of copy.
pub proof fn the_badge_wastes_no_money(
  now: Situation,
  goal: Goal,
  card: Size,
  other: Lever,
  steps: Extra,
) {
  require goal.place <= now.list.readers.size and card < 3

  spec (offers, options) = (now.list.offers, compare(now, goal))
  spec option = options[card]

  require cheaper_purchase(offers, options) == some(option.lever)
  require other != option.lever and other != :shorter_loans and is_enough(now, goal, other, steps)

  claim option.needed is some(bought)
    and cents(offers, option.lever, bought) < cents(offers, other, steps)

  the_badge_marks_the_lower_total(now, goal)

  // The other kind takes at least as many as its own card says, and those cost more.
  if options[1 - card].needed is some(fewest) { prove fewest <= steps }
}

// Buying none won't do, nor will a copy for each reader, nor will this many.
spec fn is_hopeless(now: Situation, goal: Goal, lever: Lever, steps: Extra) -> Bool {
  not is_enough(now, goal, lever, 0)
    and not is_enough(now, goal, lever, now.list.readers.size + 1)
    and not is_enough(now, goal, lever, steps)
}

// "Not enough" is only said for the reason that the card gives, and then no amount would do.
pub proof fn a_card_gives_up_for_good_reason(now: Situation, goal: Goal, card: Size, steps: Extra) {
  require goal.place <= now.list.readers.size and card < 3

  spec option = compare(now, goal)[card]

  require option.needed is none

  claim match option.lever {
    :print_copies =>
      is_hopeless(now, goal, :print_copies, steps) and goal.days < now.list.offers.delivery_days
    :licenses => is_hopeless(now, goal, :licenses, steps) and goal.days < 0
    :shorter_loans => now.list.terms.loan_days - steps < now.list.offers.shortest_loan
      or not is_enough(now, goal, :shorter_loans, steps)
  }

  if option.lever is not :shorter_loans {
    new_copies_count_once_they_come(now, option.lever, steps, goal.days)
    new_copies_count_once_they_come(now, option.lever, 0, goal.days)
    new_copies_count_once_they_come(now, option.lever, now.list.readers.size + 1, goal.days)
  }
}
