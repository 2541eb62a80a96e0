// What the selected transfers would have cost at other prices. No other panel reads the trial.
import fields
import extra/data_table { column }
import ../dashboard
import ../rules/ledger { Habit }
import ../rules/money { Usd }
import ../rules/outcome { try_out }
import ../rules/target { percent_over_target, target_percent }
import ../rules/totals { Totals }
import ../words { percent, usd }
import ./bills { Bills }
import ./parts { CostBar, CostKey, Panel, longest_bar }
import ./trial_fields { TrialFields }

live outcome = try_out(dashboard.trial, dashboard.receipts, dashboard.books.prices)

fn headline(gain: Usd) -> Text {
  if gain == 0 { return "No change for the bank" }
  "The bank {if gain < 0 { "gives up" } else { "gains" }} {usd(gain.abs())}"
}

pub view FairerPrice() {
  <Panel
    id="trial"
    title="Try a fairer price"
    hint="This reprices the selected transfers, assuming the same amounts, days and methods. The other panels keep the real prices."
  >
    <TrialFields/>
    <p class="ruled headline" role="status">
      if dashboard.receipts.is_empty() {
        "No transfers are selected, so there’s nothing to reprice."
      } else {
        {headline(@outcome.bank_gain())}
      }
    </p>
    if not dashboard.receipts.is_empty() {
      <div class="sides"><TotalsOnTrial/><HabitsOnTrial/></div>
      <Bills outcome={@outcome}/>
    }
  </Panel>
}

data Row { label: Text, charged: Text, on_trial: Text }

Row is fields.Fields

const columns: List<data_table.Column> = [
  column("label", "Figure", sortable: false),
  column("charged", "As charged", sortable: false, numeric: true),
  column("on_trial", "On trial", sortable: false, numeric: true),
]

fn in_dollars(label: Str, part: fn(Totals) -> Usd) -> Row {
  Row { label, charged: usd(part(@outcome.charged)), on_trial: usd(part(@outcome.on_trial)) }
}

view TotalsOnTrial() {
  live rows: List<Row> = [
    in_dollars("Fees", sum => sum.cost.fee),
    in_dollars("Markup", sum => sum.cost.markup),
    in_dollars("Total cost", sum => sum.cost.total),
    in_dollars("Lost to dearer methods", sum => sum.lost),
    Row {
      label: "Transfers over {target_percent}%",
      charged: percent(percent_over_target(dashboard.receipts, :fee_and_markup)),
      on_trial: percent(percent_over_target(@outcome.receipts, :fee_and_markup)),
    },
  ]
  live table = data_table.table(@rows, row => row.label, columns)

  <data_table.Table table={@table} label="As charged and on trial" class="figures" cards={false}/>
}

view HabitsOnTrial() {
  live charged = dashboard.books.total_by_habit(dashboard.receipts)
  live tried = dashboard.books.total_by_habit(@outcome.receipts)
  live longest = longest_bar(@charged.values() + @tried.values())

  <div class="habits">
    <p class="keys">"Each habit’s cost, as a share of what it sent" <CostKey/></p>
    <ul>
      for habit in Habit.all {
        before = @charged.get(habit) else continue
        <li>
          <h3>{habit.label}</h3>
          <HabitBar label="As charged" sum={before} full={@longest}/>
          <HabitBar label="On trial" sum={@tried[habit]} full={@longest}/>
        </li>
      }
    </ul>
  </div>
}

view HabitBar(label: Str, sum: Totals, full: F64) {
  <div class="paired">
    <span>{label}</span>
    <CostBar sum={sum} full={full}/>
    <b>{percent(sum.rounded_cost_percent())}</b>
  </div>
}
