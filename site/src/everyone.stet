// A table of every reader's dates, as things stand.
import fields
import extra/data_table
import ./desk
import ./forecast { Plan }
import ./wall_clock
import ./words

// Each wait is in days, or none if the turn never comes.
data Row { place: Size, name: Text, early: Int?, typical: Int?, late: Int? }
Row is fields.Fields

fn rows() -> List<Row> {
  early = desk.now.seen_as(:early).loans(Plan {})
  typical = desk.now.seen_as(:typical).loans(Plan {})
  late = desk.now.seen_as(:late).loans(Plan {})
  List.filled_by(desk.list.readers.size, place => Row {
    place,
    name: words.name_at(desk.list.readers, place),
    early: early.get(place)?.from,
    typical: typical.get(place)?.from,
    late: late.get(place)?.from,
  })
}

pub view Everyone() {
  // The dates are always in the order of the places, so there's no need to sort by them.
  live columns = [
    data_table.column("place", "Place", searchable: false),
    data_table.column("name", "Reader"),
    data_table.column("early", "Early", sortable: false, searchable: false),
    data_table.column("typical", "Typical", sortable: false, searchable: false),
    data_table.column("late", "Late", sortable: false, searchable: false),
  ]
  live table = data_table.table(rows(), row => "{row.place}", @columns, default_sort: "place")

  <section class="panel everyone" aria-labelledby="everyone-title">
    <header>
      <h2 id="everyone-title">"Everyone's dates, as things stand"</h2>
      <data_table.Search table={@table} label="Find a reader"/>
    </header>
    <data_table.Table
      table={@table}
      label="Everyone's dates"
      empty="Nobody is waiting."
      cards={false}
    >
      view cell(row, field) {
        match field {
          "place" => "{words.ordinal(row.place)}"
          "name" => <button
            class="link"
            class.chosen={row.place == desk.place}
            on.click={ask_about(row.place)}
          >
            {row.name}
          </button>
          "early" => "{date(row.early)}"
          "typical" => <b>{date(row.typical)}</b>
          else => "{date(row.late)}"
        }
      }
    </data_table.Table>
    if @table.page_count > 1 { <data_table.Footer table={@table}/> }
  </section>
}

fn date(wait: Int?) -> Text { words.date(wall_clock.today, wait else return "No date") }

fn ask_about(place: Size) {
  desk.choose(place)
  Window.scroll_into_view("answer")
}
