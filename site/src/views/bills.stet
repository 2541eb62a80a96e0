// Whom a trial would help.
import fields
import extra/data_table { Query, column }
import extra/text_order
import ../dashboard
import ../rules/money { Usd }
import ../rules/outcome { Outcome }
import ../words { usd }

data Row { id: Int, name: Text, charged: Usd, on_trial: Usd, change: Usd }

Row is fields.Fields

const columns: List<data_table.Column> = [
  column("name", "Customer"),
  column("charged", "As charged"),
  column("on_trial", "On trial"),
  column("change", "Change"),
]

// This is outside the view, which leaves the page while no transfer is selected.
var query = Query { page_size: 10 }

// The table keeps this order among rows that tie.
fn rows_by_name(outcome: Outcome) -> List<Row> {
  var rows = outcome.bills.map((id, bill) => Row {
    id,
    name: dashboard.books.customers[id].name,
    charged: bill.charged,
    on_trial: bill.on_trial,
    change: bill.change(),
  })

  text_order.sort_by(edit rows, row => row.name)
  rows
}

pub view Bills(outcome: Outcome) {
  live heads = outcome.head_count()
  live rows = rows_by_name(outcome)
  live table = data_table.table(
    @rows,
    row => "{row.id}",
    columns,
    @query,
    default_sort: "change",
    on.query: @query = value,
  )

  task return_to_top {
    restart on dashboard.chosen, dashboard.trial

    @query.page = 1
  }

  <div id="bills">
    <h3 class="ruled">"Whom it would help"</h3>
    <p class="heads">
      <Heads count={@heads.less}/> " less, "
      <Heads count={@heads.more}/> " more and "
      <Heads count={@heads.same}/> " the same, "
      "over their selected transfers."
    </p>
    <data_table.Table table={@table} label="Customers on trial">
      view cell(row, field) {
        match field {
          "name" => "{row.name}"
          "charged" => "{usd(row.charged)}"
          "on_trial" => "{usd(row.on_trial)}"
          else => <b class.success={row.change < 0} class.danger={row.change > 0}>
            "{if row.change > 0 { "+" } else { "" }}{usd(row.change)}"
          </b>
        }
      }
    </data_table.Table>
    <data_table.Footer table={@table} label="Pages of customers on trial"/>
  </div>
}

view Heads(count: Int) {
  <b>"{count}"</b>
  if count == 1 { " pays" } else { " pay" }
}
