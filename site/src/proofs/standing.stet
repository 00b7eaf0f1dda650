// Why the loans that begin in time can be counted a kind of copy at a time.
part of standing

proof fn the_copies_add_up(now: Situation, plan: Plan, supplies: [Supply]) {
  spec (day, holdings) = (days_allowed(now), now.list.holdings)
  spec (owned, in_print) = (holdings.size, holdings.size + plan.print_copies)

  require supplies.size == in_print + plan.licenses
  require every at, holding in holdings {
    loans_by(supplies[at], day) == turns_in_time(now, holding.format, now.return_day(holding))
  }

  require every at in owned..in_print { loans_by(supplies[at], day) == turns_of_a_print_copy(now) }
  require every at in in_print..supplies.size {
    loans_by(supplies[at], day) == turns_of_a_license(now)
  }

  claim max(now.list.readers.size - capacity(supplies, day), 0) == missing_with(now, plan)

  prove capacity(supplies[..owned], day)
    == holdings.sum(holding => turns_in_time(now, holding.format, now.return_day(holding)))
  prove capacity(supplies[owned..in_print], day) == plan.print_copies * turns_of_a_print_copy(now)
  prove capacity(supplies[in_print..], day) == plan.licenses * turns_of_a_license(now)
}
