// What each transfer cost, against its amount.
import ../charts/marks { Axes, Cursor, Drawing }
import ../charts/plot { Plot }
import ../charts/scales { Linear }
import ../dashboard
import ../rules/audit { Receipt }
import ../rules/cost { Counting, Method }
import ../rules/curve_points { curve_height, curve_percent, dot_height }
import ../rules/target { percent_over_target, target_percent }
import ../rules/totals { total_by }
import ../words { dollars, percent, transfers }
import ./parts { MethodName, Panel }

// One destination's dots lie right along their curves, so they're drawn bold, and the curves thin.
// More than this many, which is more than any destination has, would then run together.
const most_bold_dots = 1500

var counting = Counting.fee_and_markup
var pointed_at = 200

live sums = total_by(dashboard.receipts, receipt => receipt.transfer.method)

live axes = Axes {
  across: dashboard.amount_scale,
  up: Linear.up_to(usual_ceiling(dashboard.receipts)),
}

live probe = @pointed_at.clamp(@axes.across.low, @axes.across.high)
live heights = dashboard.receipts.map(receipt => dot_height(receipt, @counting))
live over_target = percent_over_target(dashboard.receipts, @counting)
live off_chart = @heights.count(height => @axes.up.at(height) > 100.0)

// The dearest one in a hundred may be off the chart, since it would flatten all the rest. This
// always counts the markup, so that the switch doesn't move the axis.
fn usual_ceiling(receipts: [Receipt]) -> F64 {
  sorted = receipts.map(receipt => dot_height(receipt, :fee_and_markup)).sorted()
  max(sorted.get(sorted.size * 99 / 100) else 0.0, F64(target_percent + 1))
}

fn points(method: Method) -> List<(F64, F64)> {
  sent = dashboard.receipts.filter(receipt => receipt.transfer.method == method)
  sent.map(receipt => (F64(receipt.transfer.amount), dot_height(receipt, @counting)))
}

pub view Curves() {
  <Panel
    id="curves"
    title="What it costs them"
    hint="A dot is a transfer. A curve applies a method’s average {@counting.noun} to each amount."
  >
    <div class="toolbar">
      <Readout/>
      <label class="probe end">
        "Compare at"
        <input inputmode="numeric" value={@probe} on.change={@pointed_at = value}/>
      </label>
      <label>
        <input
          type="checkbox"
          role="switch"
          checked={@counting == :fee_and_markup}
          on.change={@counting = if checked { :fee_and_markup } else { :fee_alone }}
        />
        "Count the hidden markup"
      </label>
    </div>
    <Chart/>
    <p class="finding">
      <b>{percent(@over_target)}</b>
      " of these transfers cost more than {target_percent}% of the amount"
      if @counting == :fee_alone { " in fees alone." } else { "." }
      if @off_chart > 0 {
        " " <span class="muted">"Off the top of the chart: {transfers(@off_chart)}."</span>
      }
    </p>
    <p class="hint">
      "Each method has its own mix of destinations and days, so the lowest curve isn’t always the "
      "cheapest choice. For that, "
      <a href="#cheapest">"compare one day’s prices"</a> "."
    </p>
  </Panel>
}

view Readout() {
  <p class="keys readout">
    <b>"At {dollars(@probe)}"</b>
    for method in Method.all {
      sum = @sums.get(method) else continue
      share = curve_percent(sum, @probe, @counting)
      <span><MethodName method={method}/> " " <b>{percent(share)}</b></span>
    }
  </p>
}

view Chart() {
  <Plot
    across={@axes.across.ticks()}
    up={@axes.up.ticks(suffix: "%")}
    aria-label="Cost as a share of the amount, for each transfer"
    on.pointermove={@pointed_at = @axes.across.nearest(100.0 * event.x / event.width)}
  >
    <Drawing>
      for method in Method.all {
        <path
          class="dots by-{method.name}"
          class.bold={dashboard.receipts.size <= most_bold_dots}
          d={@axes.dots(points(method))}
        />
      }
      for method in Method.all {
        sum = @sums.get(method) else continue
        <path
          class="curve by-{method.name}"
          d={@axes.curve(amount => curve_height(sum, amount, @counting))}
        />
      }
    </Drawing>
    <div class="target" style.bottom="{@axes.up.at(F64(target_percent))}%">
      <span>"UN target: {target_percent}%"</span>
    </div>
    <Cursor at={@axes.across.at(F64(@probe))}/>
  </Plot>
}
