import ../rules/totals { Totals }
import ../words { percent, transfers, usd }

pub view Summary(sum: Totals) {
  <section class="summary" aria-label="Totals">
    <dl>
      <Figure label="Visible fees" figure={usd(sum.cost.fee)} class="fee">
        "shown on the receipt"
      </Figure>
      <Figure label="Exchange markup" figure={usd(sum.cost.markup)} class="markup">
        "hidden in the rate"
      </Figure>
      <Figure label="Total cost" figure={usd(sum.cost.total)} class="total">
        "{percent(sum.rounded_cost_percent())} of what was sent"
      </Figure>
      <Figure label="Lost to dearer methods" figure={usd(sum.lost)} class="lost">
        "on {sum.overpaid.with_commas()} of {transfers(sum.count)}"
      </Figure>
    </dl>
    <p>
      "Of "
      <b>{usd(sum.sent + sum.cost.fee)}</b>
      " handed over, what reached home was worth "
      <b>{usd(sum.arrived)}</b> ", converted at each day’s midmarket rate."
    </p>
  </section>
}

view Figure(label: Str, figure: Str, children: view(), ...div) {
  <div ...>
    <dt>{label}</dt>
    <dd class="figure">{figure}</dd>
    <dd class="note">children()</dd>
  </div>
}
