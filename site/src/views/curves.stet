// What each transfer cost, against its amount.
import ../charts/marks { Axes, Cursor, Drawing }
import ../charts/plot { Plot }
import ../charts/scales { Linear }
import ../dashboard
import ../rules/audit { Receipt }
import ../rules/cost { Method }
import ../rules/percentages { percent_of }
import ../rules/totals { Totals, count_over_target, target_percent, total_by }
import ../words { dollars, percent, transfers }
import ./parts { MethodName, Panel }

// One destination's dots lie right along their curves, so they're drawn bold, and the curves thin.
// More than this many, which is more than any destination has, would then run together.
const most_bold_dots = 1500

var counts_markup = true
var pointed_at = 200

live sums = total_by(dashboard.receipts, receipt => receipt.transfer.method)

live axes = Axes {
  across: dashboard.amount_scale,
  up: Linear.up_to(usual_ceiling(dashboard.receipts)),
}

live probe = @pointed_at.clamp(@axes.across.low, @axes.across.high)
live heights = dashboard.receipts.map(receipt => paid_percent(receipt, @counts_markup))
live over_target = count_over_target(dashboard.receipts, with_markup: @counts_markup)
live off_chart = @heights.count(height => @axes.up.at(height) > 100.0)

fn paid_percent(receipt: Receipt, with_markup: Bool) -> F64 {
  paid = if with_markup { receipt.cost.total } else { receipt.cost.fee }
  F64(paid.units) / F64(receipt.transfer.amount)
}

// The dearest one in a hundred may be off the chart, since it would flatten all the rest.
fn usual_ceiling(receipts: [Receipt]) -> F64 {
  sorted = receipts.map(receipt => paid_percent(receipt, true)).sorted()
  max(sorted.get(sorted.size * 99 / 100) else 0.0, F64(target_percent + 1))
}

fn points(method: Method) -> List<(F64, F64)> {
  sent = dashboard.receipts.filter(receipt => receipt.transfer.method == method)
  sent.map(receipt => (F64(receipt.transfer.amount), paid_percent(receipt, @counts_markup)))
}

fn typical(sum: Totals, amount: F64) -> F64 {
  left_out = if @counts_markup { 0.0 } else { sum.unrounded_percent(sum.cost.markup) }
  sum.typical_percent(amount) - left_out
}

pub view Curves() {
  live counted = if @counts_markup { "fee and markup" } else { "fee" }

  <Panel
    id="curves"
    title="What it costs them"
    hint="A dot is a transfer. A curve applies a method’s average {@counted} to each amount."
  >
    <div class="toolbar">
      <Readout/>
      <label class="probe end">
        "Compare at"
        <input inputmode="numeric" value={@probe} on.change={@pointed_at = value}/>
      </label>
      <label>
        <input type="checkbox" role="switch" checked={edit @counts_markup}/>
        "Count the hidden markup"
      </label>
    </div>
    <Chart/>
    <p class="finding">
      <b>{percent(percent_of(@over_target, @heights.size))}</b>
      " of these transfers cost more than {target_percent}% of the amount"
      if @counts_markup { "." } else { " in fees alone." }
      if @off_chart > 0 {
        " " <span class="muted">"Off the top of the chart: {transfers(@off_chart)}."</span>
      }
    </p>
    <p class="hint">
      "Each method has its own mix of destinations and days, so the lowest curve isn’t always the "
      "cheapest choice. For that, "
      <a href="#cheapest">"compare one day’s prices"</a> "."
    </p>
  </Panel>
}

view Readout() {
  <p class="keys readout">
    <b>"At {dollars(@probe)}"</b>
    for method in Method.all {
      sum = @sums.get(method) else continue
      share = sum.rounded_typical_percent(@probe, with_markup: @counts_markup)
      <span><MethodName method={method}/> " " <b>{percent(share)}</b></span>
    }
  </p>
}

view Chart() {
  <Plot
    across={@axes.across.ticks()}
    up={@axes.up.ticks(suffix: "%")}
    aria-label="Cost as a share of the amount, for each transfer"
    on.pointermove={@pointed_at = @axes.across.nearest(100.0 * event.x / event.width)}
  >
    <Drawing>
      for method in Method.all {
        <path
          class="dots by-{method.name}"
          class.bold={dashboard.receipts.size <= most_bold_dots}
          d={@axes.dots(points(method))}
        />
      }
      for method in Method.all {
        sum = @sums.get(method) else continue
        <path class="curve by-{method.name}" d={@axes.curve(amount => typical(sum, amount))}/>
      }
    </Drawing>
    <div class="target" style.bottom="{@axes.up.at(F64(target_percent))}%">
      <span>"UN target: {target_percent}%"</span>
    </div>
    <Cursor at={@axes.across.at(F64(@probe))}/>
  </Plot>
}
