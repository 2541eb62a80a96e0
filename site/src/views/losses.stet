// What customers lost by choosing a dearer method.
import ../dashboard
import ../rules/money { Usd }
import ../rules/totals { rank_losses, total_by }
import ../words { transfers, usd }
import ./parts { MethodName, Panel, share }

pub view LossesByChoice() {
  live rows = rank_losses(total_by(dashboard.receipts, it => (it.transfer.method, it.cheaper)))

  <Panel
    id="choice-losses"
    title="What the dearer choice lost"
    hint="Each transfer, against the cheapest method offered there that day."
  >
    <ul class="ranking">
      for row in @rows key row.0 {
        ((chosen, some(cheaper)), sum) = row else continue
        <Loss lost={sum.lost} largest={@rows[0].1.lost}>
          <MethodName method={chosen}/>
          " instead of {cheaper.noun} "
          <small>{transfers(sum.count)}</small>
        </Loss>
      }
    </ul>
    if @rows.is_empty() {
      <p>"Each of these transfers went by the cheapest method."</p>
    }
  </Panel>
}

pub view LossesByDestination() {
  live rows = rank_losses(total_by(dashboard.receipts, it => it.transfer.destination))

  <Panel id="destination-losses" title="Where it was lost" hint="The same losses, by destination.">
    <ul class="ranking">
      for row in @rows key row.0 {
        (destination, sum) = row
        <Loss lost={sum.lost} largest={@rows[0].1.lost}>
          "{destination.flag} {destination.label} "
          <small>"{sum.overpaid.with_commas()} of {transfers(sum.count)}"</small>
        </Loss>
      }
    </ul>
    if @rows.is_empty() { <p>"Nothing was lost."</p> }
  </Panel>
}

view Loss(lost: Usd, largest: Usd, children: view()) {
  <li>
    <span>children()</span>
    <b>{usd(lost)}</b>
    <span class="bar" aria-hidden="true">
      <i class="lost" style.width="{share(F64(lost), F64(largest))}%"></i>
    </span>
  </li>
}
