// One customer's receipts, with all that's needed to check each cost by hand.
import fields
import time { Date }
import extra/data_table { Query, column }
import widgets/dialog { Dialog }
import ../dashboard
import ../rules/audit { Receipt }
import ../rules/money { Usd, totals_by_currency }
import ../rules/totals { total }
import ../words { dollars, transfers, usd }
import ./one_method { OneMethod }
import ./summary { Summary }

data Line {
  id: Int,
  day: Date,
  destination: Text,
  method: Text,
  amount: Int,
  rate: Text,
  midmarket: Text,
  fee: Usd,
  markup: Usd,
  total: Usd,
  cheaper: Text,
  lost: Usd,
}

Line is fields.Fields

const columns: List<data_table.Column> = [
  column("day", "Day"),
  column("destination", "Destination"),
  column("method", "Method"),
  column("amount", "Sent"),
  column("rate", "Offered rate", sortable: false, numeric: true),
  column("midmarket", "Midmarket", sortable: false, numeric: true),
  column("fee", "Fee"),
  column("markup", "Markup"),
  column("total", "Total"),
  column("cheaper", "Cheaper that day"),
  column("lost", "Lost"),
]

fn line_for(receipt: Receipt) -> Line {
  Line {
    id: receipt.transfer.id,
    day: receipt.transfer.day,
    destination: receipt.transfer.destination.label,
    method: receipt.transfer.method.label,
    amount: receipt.transfer.amount,
    rate: receipt.rate.label(),
    midmarket: receipt.midmarket.label(),
    fee: receipt.cost.fee,
    markup: receipt.cost.markup,
    total: receipt.cost.total,
    cheaper: receipt.cheaper?.label else "None",
    lost: receipt.lost,
  }
}

pub view Statement(customer_id: Int, on.close) {
  live customer = dashboard.books.customers[customer_id]
  live all = dashboard.books.receipts.filter(receipt => receipt.transfer.customer_id == customer_id)
  live shown = dashboard.chosen.pick(@all)
  live received = totals_by_currency(@shown.map(receipt => receipt.received()))

  <Dialog id="statement" aria-label="Receipts" on.close={on.close()}>
    <div class="top">
      <div>
        <h2>{@customer.name}</h2>
        <p class="hint">
          "Sends {@customer.habit.label.lower_ascii()} · {@shown.size} of {transfers(@all.size)} selected"
        </p>
      </div>
      <button on.click={on.close()}>"Close"</button>
    </div>
    <Summary sum={total(@shown)}/>
    <p class="received">
      "It arrived as " <b>{@received.map(sum => sum.label()).join(" and ")}</b> "."
    </p>
    <OneMethod receipts={@shown}/>
    <Lines lines={@shown.map(line_for)}/>
  </Dialog>
}

view Lines(lines: List<Line>) {
  var query = Query { page_size: 10 }
  live table = data_table.table(
    lines,
    line => "{line.id}",
    columns,
    @query,
    default_sort: "day",
    on.query: @query = value,
  )

  <data_table.Table table={@table} label="Transfers" class="lines in-pane">
    view cell(line, field) {
      match field {
        "day" => "{words.date(line.day)}"
        "amount" => "{dollars(line.amount)}"
        "fee" => "{usd(line.fee)}"
        "markup" => "{usd(line.markup)}"
        "total" => <b>{usd(line.total)}</b>
        "lost" => <span class.loss={line.lost > 0}>{usd(line.lost)}</span>
        else => "{@table.cell_text(line, field)}"
      }
    }
  </data_table.Table>
  <data_table.Footer table={@table} label="Pages of transfers"/>
}
