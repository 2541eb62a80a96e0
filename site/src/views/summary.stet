import ../rules/totals { Totals }
import ../words { percent, transfers, usd }

pub view Summary(sum: Totals) {
  <section class="summary" aria-label="Totals">
    <dl>
      <Tile label="Visible fees" figure={usd(sum.cost.fee)} class="fee">
        "shown on the receipt"
      </Tile>
      <Tile label="Exchange markup" figure={usd(sum.cost.markup)} class="markup">
        "hidden in the rate"
      </Tile>
      <Tile label="Total cost" figure={usd(sum.cost.total)} class="total">
        "{percent(sum.rounded_cost_percent())} of what was sent"
      </Tile>
      <Tile label="Lost to dearer methods" figure={usd(sum.lost)} class="lost">
        "on {sum.overpaid.with_commas()} of {transfers(sum.count)}"
      </Tile>
    </dl>
    <p>
      "Of "
      <b>{usd(sum.sent + sum.cost.fee)}</b>
      " handed over, what reached home was worth "
      <b>{usd(sum.arrived)}</b> ", converted at each day’s midmarket rate."
    </p>
  </section>
}

view Tile(label: Str, figure: Str, children: view(), ...div) {
  <div ...>
    <dt>{label}</dt>
    <dd class="figure">{figure}</dd>
    <dd class="note">children()</dd>
  </div>
}
