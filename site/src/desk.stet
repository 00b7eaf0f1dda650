// The page's state: the list, today's date, and whose turn is being asked about.
import locale
import storage
import time { Date }
import extra/undo { History }
import widgets/toasts
import ./example { example }
import ./forecast { Outlook, Plan, Situation }
import ./options { Lever, goal_for }
import ./waitlist { Waitlist }
import ./words

// A chosen reader stays chosen as the queue moves.
type Choice = last_in_line | reader(id: Int) | newcomer

var opened_on = read_date()
pub var today = read_date()
pub var outlook = Outlook.typical
var tried = Plan {}
var choice = Choice.last_in_line
var history = History<Waitlist>.new(max_steps: 200)

// Undo would erase what another tab has done, so a change from there ends the history.
live saved = storage.slot("waitlist", example(@opened_on), on.outside_change: @history.clear())

pub live list = @saved.value
pub live is_example = @saved.found is none
pub live can_undo = @history.can_undo()
pub live can_redo = @history.can_redo()
pub live now = Situation { list: @list, today: @today, outlook: @outlook }

// The place after the last reader stands for someone who joins today.
pub live place: Size = match @choice {
  :reader(id) if @list.readers.find_where(reader => reader.id == id) is some(found) => found
  :newcomer => @list.readers.size
  else => max(@list.readers.size - 1, 0)
}

// The terms may have changed since the plan was tried, and loans still stop at the shortest
// allowed.
pub live plan = Plan {
  ..@tried,
  days_cut: min(@tried.days_cut, Lever.shorter_loans.most_steps(@list)),
}

pub live goal = goal_for(@now, @place)
pub live name = words.name_at(@list.readers, @place)

// The chosen reader's wait as things stand, with no plan.
pub live wait = @now.wait(Plan {}, @place)

// Every edit comes through here, so that it's saved and can be undone. This returns false if the
// edit changed nothing.
pub fn change(make_change: pure fn(edit Waitlist)) -> ignorable Bool {
  before = save(make_change)
  if before == @list { return false }
  @history.record(before)
  true
}

pub fn undo() {
  var version = copy @list
  if @history.undo(edit version) { restore(version) }
}

pub fn redo() {
  var version = copy @list
  if @history.redo(edit version) { restore(version) }
}

// Another tab may have saved a list that this one hasn't heard of yet, and that one has to stay.
fn restore(version: Waitlist) {
  seen = copy @list
  before = save(list => if list == seen { list = copy version })
  if before != seen {
    toasts.show("Another tab has changed the list, so that step is gone.")
  }
}

// Nothing else writes the list. This returns it as it was before the change.
fn save(make_change: pure fn(edit Waitlist)) -> Waitlist {
  @saved.change(list => {
    before = copy list
    make_change(edit list)
    if list != before { list.retire_ids_of(before) }
    before
  })
}

pub fn switch_to(book: Waitlist) {
  change(list => list.switch_to(book))
  @choice = :last_in_line
  @tried = Plan {}
}

pub fn choose(place: Size) {
  @choice = if @list.readers.get(place) is some(reader) { :reader(reader.id) } else { :newcomer }
}

pub fn set_outlook(chosen: Outlook) { @outlook = chosen }

pub fn try_out(chosen: Plan) { @tried = chosen }

fn read_date() -> Date {
  locale.local_date(Clock.now()) else panic("the clock is out of range")
}

// A desk may leave the page open overnight.
task follow_the_date {
  loop {
    await sleep(1m)
    if read_date() != @today { @today = read_date() }
  }
}
