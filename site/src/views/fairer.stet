// What the selected transfers would have cost at other prices. No other panel reads the trial.
import ../dashboard
import ../rules/money { Usd }
import ../rules/outcome { try_out }
import ../words { usd }
import ./parts { Panel }
import ./trial_fields { TrialFields }

live outcome = try_out(dashboard.trial, dashboard.receipts, dashboard.books.prices)

fn headline(gain: Usd) -> Text {
  if gain == 0 { return "No change for the bank" }
  "The bank {if gain < 0 { "gives up" } else { "gains" }} {usd(gain.abs())}"
}

pub view FairerPrice() {
  <Panel
    id="trial"
    title="Try a fairer price"
    hint="This reprices the selected transfers, assuming the same amounts, days and methods. The other panels keep the real prices."
  >
    <TrialFields/>
    <p class="headline" role="status">
      if dashboard.receipts.is_empty() {
        "No transfers are selected, so there’s nothing to reprice."
      } else {
        {headline(@outcome.bank_gain())}
      }
    </p>
  </Panel>
}
