import fields
import extra/data_table { Query, column }
import ../dashboard
import ../rules/audit { Receipt }
import ../rules/money { Usd }
import ../rules/totals { total_by, zero }
import ../words { dollars, percent, usd }
import ./parts { CostBar, CostKey, Panel, longest_bar }
import ./statement { Statement }

data Row {
  id: Int,
  name: Text,
  sends_to: Text,
  count: Int,
  sent: Usd,
  cost: Usd,
  share: F64,
  lost: Usd,
}

Row is fields.Fields

const columns: List<data_table.Column> = [
  column("name", "Customer"),
  column("sends_to", "Sends to"),
  column("count", "Transfers", searchable: false),
  column("sent", "Sent", searchable: false),
  column("cost", "Total cost", searchable: false),
  column("share", "Cost as %", searchable: false),
  column("lost", "Lost", searchable: false),
]

var opened: Int? = none

// This is outside the view, which leaves the page while no transfer is selected.
var query = Query { page_size: 10 }

live sums = total_by(dashboard.receipts, receipt => receipt.transfer.customer_id)
live longest = longest_bar(@sums.values())
live places = places_by_customer(dashboard.receipts)

live rows = @sums.map((id, sum) => Row {
  id,
  name: dashboard.books.customers[id].name,
  sends_to: @places[id].join(", "),
  count: sum.count,
  sent: sum.sent,
  cost: sum.cost.total,
  share: sum.unrounded_cost_percent(),
  lost: sum.lost,
})

fn places_by_customer(receipts: [Receipt]) -> Map<Int, List<Text>> {
  var found = Map<Int, List<Text>>()
  for receipt in receipts {
    label = receipt.transfer.destination.label
    edit labels = found.get_or_insert(receipt.transfer.customer_id, [])
    if not labels.has(label) { labels.push(label) }
  }

  found
}

pub view Customers() {
  live table = data_table.table(
    @rows,
    row => "{row.id}",
    columns,
    @query,
    default_sort: "-share",
    on.query: @query = value,
  )

  // A new selection is a new ranking, which should be read from its top. Back can bring one
  // while a customer's receipts are open, and it may have none of them.
  task return_to_top {
    restart on dashboard.chosen

    @query.page = 1
    @opened = none
  }

  <Panel id="customers" title="Who pays the most" hint="Click a customer to see their receipts.">
    <div class="toolbar">
      <data_table.Search table={@table} label="Find a customer"/>
      <p class="keys end"><CostKey/></p>
    </div>
    <data_table.Table table={@table} label="Customers" class="ranks">
      view cell(row, field) { <Cell row={row} field={field}/> }
    </data_table.Table>
    <data_table.Footer table={@table}/>
  </Panel>
  if @opened is some(id) { <Statement customer_id={id} on.close={@opened = none}/> }
}

view Cell(row: Row, field: Str) {
  match field {
    "name" => <button class="link row-link" on.click={@opened = row.id}>{row.name}</button>
    "sends_to" => "{row.sends_to}"
    "count" => "{row.count}"
    "sent" => "{dollars(row.sent.to_int(:down))}"
    "cost" => "{usd(row.cost)}"
    "share" => <span class="share">
      sum = @sums.get(row.id) else zero
      <b>{percent(sum.rounded_cost_percent())}</b><CostBar sum={sum} full={@longest}/>
    </span>
    else => "{usd(row.lost)}"
  }
}
