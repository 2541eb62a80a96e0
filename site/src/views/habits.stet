// The two charts of sending habits: how often customers send, and in which months.
import ../charts/columns { Columns }
import ../charts/scales { Tick }
import ../dashboard
import ../rules/ledger { Habit }
import ../rules/stacks { stack_by_method }
import ../words { month_names, percent, usd }
import ./parts { CostBar, CostKey, MethodKey, Panel, longest_bar }

pub view Rhythms() {
  live sums = dashboard.books.total_by_habit(dashboard.receipts)
  live longest = longest_bar(@sums.values())

  <Panel
    id="rhythms"
    title="How often they send"
    hint="What customers with each habit paid, as a share of what they sent."
  >
    <p class="keys"><CostKey/></p>
    <ul class="ranking">
      for habit in Habit.all {
        sum = @sums.get(habit) else continue
        <li>
          <span>
            "{habit.label} "
            <small>"sends {usd(sum.sent.div(sum.count, :half_up))} on average"</small>
          </span>
          <b>{percent(sum.rounded_cost_percent())}</b>
          <CostBar sum={sum} full={@longest}/>
        </li>
      }
    </ul>
  </Panel>
}

pub view Seasons() {
  live months =
    stack_by_method(dashboard.receipts, :dollars, month_names, it => it.transfer.day.month - 1)
  live ticks =
    List.filled_by(12, i => Tick { at: (F64(i) + 0.5) * 100.0 / 12.0, label: month_names[i] })

  <Panel id="seasons" title="When they send" hint="The dollars sent in each month.">
    <MethodKey/>
    <Columns
      stacks={@months}
      measure={:dollars}
      across={@ticks}
      aria-label="Dollars sent in each month, by method"
    />
  </Panel>
}
