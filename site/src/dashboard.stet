// The state that all of the page's panels share.
import router
import ./charts/scales { Logarithmic }
import ./rules/bands { Span }
import ./rules/cost { Method }
import ./rules/link
import ./rules/market { Destination }
import ./rules/selection { Selection, toggle }
import ./rules/totals
import ./sample/records

pub live books = records.invent_ledger()

// The address is the only place where the selection is kept, so the two can't disagree.
pub live chosen = link.selection_at(router.url)

pub live receipts = @chosen.pick(@books.receipts)
pub live overall = totals.total(@receipts)
pub live amount_scale = Logarithmic { low: @chosen.amounts.low(), high: @chosen.amounts.high() }

// Replacing the address doesn't scroll, move the focus or add a step to Back.
fn select(next: Selection) {
  if next == @chosen { return }
  to = Href.on_this_site("/{link.query_for(next)}") else panic("a query has only plain characters")
  fragment = router.fragment()
  if fragment.is_empty() { router.replace(to) } else { router.replace("{to}#{fragment}") }
}

pub fn toggle_destination(destination: Destination) {
  var next = copy @chosen
  toggle(edit next.destinations, destination)
  select(next)
}

pub fn toggle_method(method: Method) {
  var next = copy @chosen
  toggle(edit next.methods, method)
  select(next)
}

pub fn choose_amounts(amounts: Span) { select(Selection { ..@chosen, amounts }) }

pub fn show_everything() { select(Selection {}) }
