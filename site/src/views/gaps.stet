// How much more each method cost than the cheapest, on one board.
import ../charts/marks { Axes, Cursor, Drawing }
import ../charts/plot { Plot }
import ../charts/scales { Linear, Logarithmic }
import ../dashboard
import ../rules/break_even { BreakEven, break_evens }
import ../rules/cost { Offer }
import ../rules/market { Board }
import ../rules/money { Amount }
import ../words

// This is unrounded, so that the lines are smooth. It's only for drawing.
fn gap(board: Board, offer: Offer, dollars: F64) -> F64 {
  gaps = board.offers.map(other => {
    worse_rate = F64(other.rate.units - offer.rate.units) / F64(board.midmarket.units)
    F64(offer.fee - other.fee) + dollars * worse_rate
  })

  gaps.max() else panic("the offer is on the board")
}

fn height(board: Board, crossing: BreakEven) -> F64 {
  offer = board.offer(crossing.winner) else panic("the winner is on the board")
  gap(board, offer, F64(crossing.amount))
}

// The gaps grow without limit, so the chart is fitted to its first two thirds and its crossings.
fn fit(board: Board, across: Logarithmic, crossings: [BreakEven]) -> Axes {
  amounts = [across.value_at(0.0), across.value_at(66.0)]
  gaps = board.offers.flat_map(offer => amounts.map(dollars => gap(board, offer, dollars)))
  highest = (gaps + crossings.map(crossing => height(board, crossing))).max() else 0.0
  Axes { across, up: Linear.up_to(highest) }
}

// Clicking an amount is a shortcut. The keyboard uses the field that `amount` is tied to.
pub view Gaps(board: Board, edit amount: Amount?) {
  live crossings = break_evens(board).filter(it => dashboard.chosen.amounts.has(it.amount))
  live axes = fit(board, dashboard.amount_scale, @crossings)

  <Plot
    across={@axes.across.ticks()}
    up={@axes.up.ticks(prefix: "$")}
    id="gaps"
    aria-label="Each method’s extra cost over the cheapest"
  >
    <Drawing>
      for offer in board.offers key offer.method {
        <path
          class="curve by-{offer.method.name}"
          class.faint={not dashboard.chosen.has_method(offer.method)}
          d={@axes.curve(dollars => gap(board, offer, dollars))}
        />
      }
    </Drawing>
    if @amount is some(tried) and dashboard.chosen.amounts.has(tried) {
      <Cursor at={@axes.across.at(F64(tried))}/>
    }
    for crossing in @crossings key (crossing.winner, crossing.loser) {
      <div
        class="crossing"
        style.left="{@axes.across.at(F64(crossing.amount))}%"
        style.bottom="{@axes.up.at(height(board, crossing))}%"
      >
        <b>{words.dollars(crossing.amount)}</b>
      </div>
    }
    <div
      class="overlay"
      role="presentation"
      on.click={@amount = Amount.of(@axes.across.nearest(100.0 * event.x / event.width))}
    ></div>
  </Plot>
}
