// What one amount would have cost by each method, and when in the year each was on offer.
import ../dashboard
import ../rules/cost { Method }
import ../rules/market { Board, Destination }
import ../rules/money { Amount }
import ../sample/tariffs { days }
import ../words { usd }
import ./gaps { Gaps }
import ./parts { MethodName }

pub view Quotes(board: Board) {
  var amount: Amount? = 200

  <p class="hint">
    "Each line is a method’s extra cost over the cheapest. Click the chart to try an amount."
  </p>
  <Gaps board={board} amount={edit @amount}/>
  <div class="toolbar">
    <label>"Dollars to send" <input inputmode="numeric" value={edit @amount}/></label>
    <span class="muted end">"At the midmarket rate, $1 = {board.midmarket.label()}"</span>
  </div>
  <div class="quotes">
    for method in Method.all {
      <Quote board={board} method={method} amount={@amount}/>
    }
  </div>
}

view Quote(board: Board, method: Method, amount: Amount?) {
  <div class="quote by-{method.name}">
    <h4><MethodName method={method}/></h4>
    if board.offer(method) is none {
      <p class="muted">"Not offered on this day, so it isn’t an alternative."</p>
    } else if amount is some(dollars) {
      <Price board={board} method={method} amount={dollars}/>
    } else {
      <p class="muted">"Enter whole dollars from 20 to 5,000."</p>
    }
    <small>{availability(board.destination, method)}</small>
  </div>
}

view Price(board: Board, method: Method, amount: Amount) {
  quote = board.quote(method, amount) else return

  if quote.extra is some(extra) {
    <span class="badge">"{usd(extra)} more"</span>
  } else {
    <span class="badge success">"Cheapest"</span>
  }
  <dl>
    <dt>"Fee"</dt><dd>{usd(quote.cost.fee)}</dd>
    <dt>"Markup at {quote.rate.label()}"</dt><dd>{usd(quote.cost.markup)}</dd>
    <dt class="sum">"Total cost"</dt><dd class="sum">{usd(quote.cost.total)}</dd>
    <dt>"Sender pays"</dt><dd>{usd(quote.paid)}</dd>
    <dt>"Family gets"</dt><dd>{quote.received.label()}</dd>
  </dl>
}

fn availability(destination: Destination, method: Method) -> Text {
  closures = dashboard.books.prices.closures(destination, method, days)
  if closures.is_empty() { return "Offered all year" }
  periods = closures.map(((first, last)) => "{words.date(first)} to {words.date(last)}")
  "Unavailable {periods.join(" and ")}"
}
