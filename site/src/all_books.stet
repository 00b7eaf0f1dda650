// A table of how every book stands and what to buy for it, on the chart's outlook and with no
// what-if.
import fields
import extra/data_table { Query }
import ./budget_bar { BudgetBar }
import ./copy_order { CopyOrder }
import ./desk
import ./forecast { Plan }
import ./purse
import ./standing { days_allowed, standing_of }
import ./words

data Row {
  id: Int,
  title: Text,
  readers: Size,
  copies: Size,
  longest_wait: Text,
  missing: Int,
  has_passed: Bool,
  at: Size,
}

Row is fields.Fields

fn rows() -> List<Row> {
  List.filled_by(desk.books.size, at => {
    (now, title) = (desk.situations[at], words.title_at(desk.books, at))
    (readers, standing) = (now.list.readers.size, standing_of(now))
    Row {
      id: desk.books[at].id,
      title,
      readers,
      copies: now.list.holdings.size,
      longest_wait: match standing.longest_wait {
        some(days) => words.days(days)
        none if readers == 0 => "Nobody waiting"
        none if standing.undated == readers => "Nobody has a date"
        none => "No date for {standing.undated.with_noun("reader", "readers")}"
      },
      missing: standing.missing,
      has_passed: days_allowed(now) < 0,
      at,
    }
  })
}

pub view AllBooks() {
  live columns = [
    data_table.column("title", "Title", sortable: false, cell_class: "wrap"),
    data_table.column("readers", "Readers", sortable: false),
    data_table.column("copies", "Copies", sortable: false),
    data_table.column("longest_wait", "Longest wait", sortable: false, numeric: true),
    data_table.column("missing", "Miss the target", sortable: false),
    data_table.column("buy", "Buy", cell_class: "wrap", has_data: false),
    data_table.column("cost", "Cost", numeric: true, has_data: false),
    data_table.column("still_missing", "Still miss", numeric: true, has_data: false),
  ]

  // One page has room for every book.
  live table = data_table.table(rows(), row => "{row.id}", @columns, query: Query { page_size: 50 })

  <section id="all-books" class="panel all-books" tabindex="-1" aria-labelledby="all-books-title">
    <header>
      <h2 id="all-books-title">"All books, on the {desk.outlook.name} outlook"</h2><CopyOrder/>
    </header>
    <p class="muted">
      "These purchases bring the most readers within their books' targets, for the least money."
    </p>
    <BudgetBar/>
    <data_table.Table table={@table} label="All books">
      view cell(row, field) {
        match field {
          "title" => <button
            class="link"
            aria-current={row.id == desk.book.id}
            on.click={open(row.id)}
          >
            {row.title}
          </button>
          "buy" | "cost" | "still_missing" => <Advice row={row} field={field}/>
          else => "{@table.cell_text(row, field)}"
        }
      }
    </data_table.Table>
  </section>
}

view Advice(row: Row, field: Str) {
  line = purse.recommended?.lines.get(row.at) else return

  match field {
    "cost" => "{words.money(line.cost, desk.currency)}"
    "still_missing" => "{line.missing_after}"
    else => <div class="buy">
      <span>
        {words.purchases(line.plan)} if row.has_passed { ": the target has passed" }
      </span>
      if line.plan != Plan {} {
        <button
          class="small"
          aria-label="Show on the chart: {row.title}"
          on.click={show_on_chart(row.id, line.plan)}
        >
          "Show on the chart"
        </button>
      }
    </div>
  }
}

fn show_on_chart(id: Int, plan: Plan) {
  desk.open_book(id)
  desk.try_out(plan)
  Window.focus("plot")
  Window.scroll_to("timeline")
}

fn open(id: Int) {
  desk.open_book(id)
  Window.focus("open-book")
}
