// The top of app.tests says when the example's copies come free.
import test_tabs { css, open_tab }
import ./library { Library }
import ./samples { queue_of }
import ./steps { bars, enter, open_text, save_elsewhere, saved_text }
import ./waitlist { Waitlist }

with test_tabs

test "a pasted list joins the back of the queue, without its blank lines" {
  tab = open_tab("/")
  tab.paste("Names to add", " Okafor, Ada \r\n\nPia\n")
  tab.click("Add")
  expect tab.value("Readers waiting") == "16"
  expect tab.value("Name of the 15th reader") == "Okafor, Ada"
  expect tab.texts(css(".answer h2")) == ["Pia can expect a turn in 116 days."]
  expect tab.value("Names to add") == "" and tab.is_disabled("Add")
}

test "Enter adds a name once, however often it's pressed" {
  tab = open_tab("/")
  enter(tab, "Names to add", "Pia")
  tab.press("enter")
  expect tab.value("Readers waiting") == "15"
}

test "a reader can be renamed, and moved up by the keys" {
  tab = open_tab("/")
  enter(tab, "Name of the 2nd reader", "Benedict")
  tab.press_in("Move Benedict", "space")
  tab.press("up")
  tab.press("space")
  expect bars(tab)[..2] == ["1 Benedict", "2 Amara"]
}

test "with nobody waiting, the page answers for a reader who joins today" {
  tab = open_tab("/")
  enter(tab, "Readers waiting", "0")
  expect tab.texts(css(".answer h2")) == ["A new reader can expect a turn in 5 days."]
}

test "names that don't all fit are refused, and stay in the field" {
  tab = open_tab("/")
  tab.paste("Names to add", "Pia\n".repeat(487))
  tab.press("enter")
  expect tab.is_visible("A queue holds 500 readers, so there's room for 486 more.")
  expect tab.value("Readers waiting") == "14" and tab.value("Names to add").lines().size == 487
}

test "names that are yet to be added are still there after a look at the copies" {
  tab = open_tab("/")
  tab.paste("Names to add", "Pia\nQuinn")
  tab.click("Copies (4)")
  tab.click("Queue (14)")
  expect tab.value("Names to add") == "Pia\nQuinn"
}

// The last of these is a save that this tab hasn't heard of, which leaves no room for the names.
type Detour = copies | loans | undo | removed_book | other_book | other_tab | queue_filled_elsewhere

test "a typed name is in the queue or still in its field, whatever comes before Add" {
  set_time_limit(120s)
  tab = open_tab("/")
  tab.click("Remove Ben")
  tab.paste("Names to add", "Pia")
  detour = Detour.all[each(0..Detour.all.size)]
  match detour {
    :copies => tab.click("Copies (4)")
    :loans => tab.click("Loans")
    :undo => tab.click("Undo")
    :removed_book => {
      for button in ["Remove this book", "Remove the book"] { tab.click(button) }
      expect tab.value("Names to add") == ""
      tab.click("Undo")
    }
    :other_book => {
      tab.click("Add a book")
      expect tab.value("Names to add") == ""
      tab.type("Open book", "The Left Hand of Darkness")
    }
    :other_tab => open_tab("/").click("Remove Dev")
    :queue_filled_elsewhere => {
      full = Library(Waitlist(readers: queue_of(max_readers)))
      save_elsewhere(tab, full, is_heard: false)
    }
  }

  tab.click(css("[role=tab]:first-child"))
  tab.press_in("Names to add", "enter")
  has_room = detour != :queue_filled_elsewhere
  expect tab.count("Remove Pia") == if has_room { 1 } else { 0 }
  expect tab.value("Names to add") == if has_room { "" } else { "Pia" }
}

type Place = Int where 0 <= it <= 5
type Edit = add_two | resize(Place) | rename(Place) | remove(Place) | choose(Place) | undo | redo
type Edits = List<Edit> where it.size <= 10

// No two people ever have the same number, even once one of them has left.
data Person { number: Int, name: Text }

const two_readers = `{"readers":[{"id":0,"name":"Amara"},{"id":1,"name":"Ben"}],`
  + `"holdings":[{"id":0,"format":"print"}]}`

fn shown_name(queue: [Person], place: Size) -> Text {
  if queue[place].name == "" { "Reader {place + 1}" } else { queue[place].name }
}

test "the queue and the chosen reader agree with a plain list, through any edits" (edits: Edits) {
  tab = open_text(two_readers)
  var queue: List<Person> = [Person { number: 0, name: "Amara" }, Person { number: 1, name: "Ben" }]
  var earlier = List<List<Person>>(), later = List<List<Person>>(), chosen: Int? = none
  for at, step in edits {
    (before, number) = (copy queue, 10 * (at + 1))
    match step {
      :add_two => {
        tab.paste("Names to add", "Pia {at}\nQuinn {at}")
        tab.press("enter")
        queue.push(Person { number, name: "Pia {at}" })
        queue.push(Person { number: number + 1, name: "Quinn {at}" })
      }
      :resize(size) => {
        enter(tab, "Readers waiting", "{size}")
        while queue.size > size { _ = queue.pop() }
        while queue.size < size { queue.push(Person { number: number + queue.size, name: "" }) }
      }
      :rename(place) => if place < queue.size {
        enter(tab, "Name of the {words.ordinal(place)} reader", "Ravi {at}")
        queue[place].name = "Ravi {at}"
      }
      :remove(place) => if place < queue.size {
        tab.click("Remove {shown_name(queue, place)}")
        _ = queue.remove(place)
      }
      :choose(place) => if place < queue.size {
        tab.click(css(".everyone button", text: shown_name(queue, place)))
        chosen = queue[place].number
      }
      :undo => if earlier.pop() is some(version) {
        tab.click("Undo")
        later.push(queue)
        queue = version
      }
      :redo => if later.pop() is some(version) {
        tab.click("Redo")
        earlier.push(queue)
        queue = version
      }
    }

    if step is not :undo and step is not :redo and queue != before {
      earlier.push(before)
      later.clear()
    }

    names = List.filled_by(queue.size, place => shown_name(queue, place))
    expect bars(tab)
      == if queue.is_empty() {
        ["1 A new reader"]
      } else {
        List.filled_by(names.size, place => "{place + 1} {names[place]}")
      }

    // While the chosen reader is out of the queue, the page goes back to the last in line.
    place = queue.find_where(person => person.number == chosen) else queue.size - 1
    expect tab.has_text(css(".answer h2"), "{names.get(place) else "A new reader"} can expect")
  }
}

test "a tab that has missed a new list doesn't remove one of its readers for one of the old" {
  (stale, other) = (open_tab("/"), open_tab("/", browser: "other"))
  other.click("Remove this book")
  other.paste("Names to add", "Pia\nQuinn")
  other.press("enter")
  stale.store(:local, "waitlist", saved_text(other), is_heard: false)
  stale.click("Remove Ben")
  expect stale.texts(css(".everyone tbody button")) == ["Pia", "Quinn"]
}
