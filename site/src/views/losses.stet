// What customers lost by choosing a dearer method.
import ../dashboard
import ../rules/money { Usd }
import ../rules/totals { Totals, total_by }
import ../words { transfers, usd }
import ./parts { MethodName, Panel, share }

// The groups that lost anything, from the largest loss down.
fn ranked<K: Key + Owned + Copy>(sums: Map<K, Totals>) -> List<(K, Totals)> {
  groups = sums.map((group, sum) => (group, sum))
  groups.filter(((_, sum)) => sum.lost > 0).sorted_by(((_, sum)) => -sum.lost)
}

pub view LossesByChoice() {
  live rows = ranked(total_by(dashboard.receipts, it => (it.transfer.method, it.cheaper)))

  <Panel
    id="choice-losses"
    title="What the dearer choice lost"
    hint="Each transfer, against the cheapest method offered there that day."
  >
    <ul class="ranking">
      for row in @rows key row.0 {
        ((chosen, some(cheaper)), sum) = row else continue
        <Loss lost={sum.lost} largest={@rows[0].1.lost}>
          <MethodName method={chosen}/>
          " instead of {cheaper.noun} "
          <small>{transfers(sum.count)}</small>
        </Loss>
      }
    </ul>
    if @rows.is_empty() {
      <p>"Each of these transfers went by the cheapest method."</p>
    }
  </Panel>
}

pub view LossesByDestination() {
  live rows = ranked(total_by(dashboard.receipts, it => it.transfer.destination))

  <Panel id="destination-losses" title="Where it was lost" hint="The same losses, by destination.">
    <ul class="ranking">
      for row in @rows key row.0 {
        (destination, sum) = row
        <Loss lost={sum.lost} largest={@rows[0].1.lost}>
          "{destination.flag} {destination.label} "
          <small>"{sum.overpaid.with_commas()} of {transfers(sum.count)}"</small>
        </Loss>
      }
    </ul>
    if @rows.is_empty() { <p>"Nothing was lost."</p> }
  </Panel>
}

view Loss(lost: Usd, largest: Usd, children: view()) {
  <li>
    <span>children()</span>
    <b>{usd(lost)}</b>
    <span class="bar" aria-hidden="true">
      <i class="lost" style.width="{share(F64(lost), F64(largest))}%"></i>
    </span>
  </li>
}
