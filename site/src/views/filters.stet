// The destinations and the payout methods, which are both bar charts and filters. Each list ignores
// its own part of the selection, so that what isn't chosen is still there to compare and to choose.
import ../dashboard
import ../rules/cost { Method }
import ../rules/selection { Selection }
import ../rules/totals { Totals, total_by, zero }
import ../words
import ./parts { CostBar, CostKey, MethodName, longest_bar }

live by_destination = total_by(
  Selection { ..dashboard.chosen, destinations: [] }.pick(dashboard.books.receipts),
  receipt => receipt.transfer.destination,
)

live by_method = total_by(
  Selection { ..dashboard.chosen, methods: [] }.pick(dashboard.books.receipts),
  receipt => receipt.transfer.method,
)

live longest = longest_bar(@by_destination.values() + @by_method.values())

pub view Filters() {
  <aside aria-label="Filters">
    <div class="selected">
      <div role="status">
        <b>{words.transfers(dashboard.overall.count)}</b>
        <div class="hint">"of {words.range(dashboard.chosen.amounts)}"</div>
      </div>
      <button
        class="small"
        disabled={dashboard.chosen == Selection {}}
        on.click={dashboard.show_everything()}
      >
        "Show all"
      </button>
    </div>
    <p class="keys">"Cost as % of amount" <CostKey/></p>
    <div id="destinations" class="choices" role="group" aria-label="Destinations">
      <h2>"Choose destinations"</h2>
      for destination in dashboard.dearest_first {
        <Choice
          label={destination.label}
          sum={@by_destination.get(destination) else zero}
          is_chosen={dashboard.chosen.destinations.has(destination)}
          on.toggle={dashboard.toggle_destination(destination)}
        >
          <span>"{destination.flag} {destination.label}"</span>
        </Choice>
      }
    </div>
    <div id="methods" class="choices" role="group" aria-label="Payout methods">
      <h2>"Choose payout methods"</h2>
      for method in Method.all {
        <Choice
          label={method.label}
          sum={@by_method.get(method) else zero}
          is_chosen={dashboard.chosen.methods.has(method)}
          on.toggle={dashboard.toggle_method(method)}
        >
          <MethodName method={method}/>
        </Choice>
      }
    </div>
  </aside>
}

// This shows only in a window that's too narrow for the filters to stay in view.
pub view SelectionLine() {
  if dashboard.chosen != Selection {} {
    <section id="selection-line" aria-label="Selection">
      <p>{words.selection(dashboard.chosen)}</p>
      <button class="small" on.click={dashboard.show_everything()}>"Show all"</button>
    </section>
  }
}

view Choice(label: Str, sum: Totals, is_chosen: Bool, on.toggle, children: view()) {
  live figure = if sum.count == 0 { "none" } else { words.percent(sum.rounded_cost_percent()) }

  <button
    class="plain choice"
    aria-label={label}
    aria-description={@figure}
    aria-pressed={is_chosen}
    on.click={on.toggle()}
  >
    children()
    <b>{@figure}</b>
    <CostBar sum={sum} full={@longest}/>
  </button>
}
