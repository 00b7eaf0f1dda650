// Why a better shelf never means a later turn. A turn comes on the first day by which the copies
// can serve that many readers, and more or quicker copies can serve at least as many by any day.
part of promises

spec fn is_as_quick(quick: Supply, slow: Supply) -> Bool {
  quick.free_on <= slow.free_on
    and quick.turnaround <= slow.turnaround
    and quick.loans_left == slow.loans_left
}

// The first list has a copy that's as quick as each of the second's, and perhaps some more.
spec fn covers(better: [Supply], worse: [Supply]) -> Bool {
  better.size >= worse.size and every i in 0..worse.size { is_as_quick(better[i], worse[i]) }
}

proof fn a_better_shelf_serves_more(better: [Supply], worse: [Supply], day: Int) {
  require covers(better, worse)
  claim capacity(better, day) >= capacity(worse, day)
  decreases worse.size

  if worse.size > 0 { a_better_shelf_serves_more(better[1..], worse[1..], day) }
}

// Each list is in three parts: the library's own copies, new print copies, and new licenses.
proof fn better_parts_serve_more(
  better: [Supply],
  a: Int,
  b: Int,
  worse: [Supply],
  c: Int,
  d: Int,
  day: Int,
) {
  require 0 <= a <= b <= better.size and 0 <= c <= d <= worse.size
  require covers(better[..a], worse[..c])
    and covers(better[a..b], worse[c..d])
    and covers(better[b..], worse[d..])
  claim capacity(better, day) >= capacity(worse, day)

  a_better_shelf_serves_more(better[..a], worse[..c], day)
  a_better_shelf_serves_more(better[a..b], worse[c..d], day)
  a_better_shelf_serves_more(better[b..], worse[d..], day)
}

proof fn doing_no_worse(better: Situation, more: Plan, worse: Situation, less: Plan, place: Size) {
  require better.today == worse.today and better.outlook.lean <= worse.outlook.lean
  require better.list.terms == worse.list.terms and better.list.offers == worse.list.offers
  require better.list.readers.size == worse.list.readers.size
  require better.list.holdings.size >= worse.list.holdings.size
  require every i, holding in worse.list.holdings { better.list.holdings[i] == holding }
  require less.print_copies <= more.print_copies and less.licenses <= more.licenses
  require less.days_cut <= more.days_cut
  claim is_no_later(better.wait(more, place), worse.wait(less, place))

  spec (quick, slow) = (better.supplies(more), worse.supplies(less))
  spec (a, c) = (better.list.holdings.size, worse.list.holdings.size)
  spec (b, d) = (a + more.print_copies, c + less.print_copies)

  // The parts are compared one by one, since a new copy shifts those that come after it.
  prove covers(quick[..a], slow[..c])
  if worse.wait(less, place) is some(day) { better_parts_serve_more(quick, a, b, slow, c, d, day) }
}
