import ./charts/pinned_tip { HoverTips }
import ./dashboard
import ./sample/tariffs { year }
import ./views/amounts { Amounts, cancel_drag }
import ./views/cheapest { Cheapest }
import ./views/curves { Curves }
import ./views/customers { Customers }
import ./views/fairer { FairerPrice }
import ./views/filters { Filters, SelectionLine }
import ./views/habits { Rhythms, Seasons }
import ./views/losses { LossesByChoice, LossesByDestination }
import ./views/notes { Notes }
import ./views/summary { Summary }

view Page() {
  <div class="page" on.keydown.escape={cancel_drag()}>
    <Masthead/>
    <Filters/>
    <SelectionLine/>
    <main>
      <Summary sum={dashboard.overall}/>
      <Amounts/>
      if dashboard.receipts.is_empty() {
        <p class="empty">"No transfers match these choices. Widen them, or press Show all."</p>
      } else {
        <Curves/>
        <div class="pair"><Rhythms/><Seasons/></div>
        <Customers/>
      }
      <Cheapest/>
      if not dashboard.receipts.is_empty() {
        <div class="pair"><LossesByChoice/><LossesByDestination/></div>
      }
      <FairerPrice/>
      <Notes/>
    </main>
    <HoverTips/>
  </div>
}

view Masthead() {
  <header class="masthead">
    <p class="eyebrow">"One invented bank · {dashboard.books.customers.size} customers · {year}"</p>
    <h1>"What Sending Home Costs"</h1>
    <p>
      "Every transfer has two prices: the " <b class="fee">"fee"</b> " on the receipt, and the "
      <b class="markup">"markup"</b>
      " between the bank’s exchange rate and the neutral midmarket one. Add them up to see "
      <a href="#customers">"who pays the most"</a> ", "
      <a href="#cheapest">"which method is cheapest"</a> " and "
      <a href="#choice-losses">"what the dearer ones lost"</a> ". Then "
      <a href="#trial">"try a fairer price"</a> "."
    </p>
  </header>
}
