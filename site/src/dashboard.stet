// The state that all of the page's panels share.
import router
import ./charts/scales { Logarithmic }
import ./rules/bands { Span }
import ./rules/cost { Method }
import ./rules/link
import ./rules/market { Destination }
import ./rules/selection { Selection, toggle }
import ./rules/totals
import ./rules/trial { Trial }
import ./sample/records

pub live books = records.invent_ledger()

live whole_year = totals.total_by(@books.receipts, receipt => receipt.transfer.destination)

// The filters and the strips keep the whole year's order, so that no row moves under the pointer.
pub live dearest_first =
  Destination.all.sorted_by(it => -(@whole_year.get(it) else totals.zero).unrounded_cost_percent())

// The address is the only place where these are kept, so they can't disagree with it.
pub live chosen = link.selection_at(router.url)
pub live trial = link.trial_at(router.url)

pub live receipts = @chosen.pick(@books.receipts)
pub live overall = totals.total(@receipts)
pub live amount_scale = Logarithmic { low: @chosen.amounts.low(), high: @chosen.amounts.high() }

// Replacing the address doesn't scroll, move the focus or add a step to Back.
fn replace_query(query: Str) {
  to = Href.on_this_site("/{query}") else panic("a query has only plain characters")
  fragment = router.fragment()
  if fragment.is_empty() { router.replace(to) } else { router.replace("{to}#{fragment}") }
}

fn select(next: Selection) {
  if next != @chosen { replace_query(link.query_for(next, @trial)) }
}

pub fn toggle_destination(destination: Destination) {
  var next = copy @chosen
  toggle(edit next.destinations, destination)
  select(next)
}

pub fn toggle_method(method: Method) {
  var next = copy @chosen
  toggle(edit next.methods, method)
  select(next)
}

pub fn choose_amounts(amounts: Span) { select(Selection { ..@chosen, amounts }) }

pub fn show_everything() { select(Selection {}) }

pub fn choose_trial(next: Trial) {
  if next != @trial { replace_query(link.query_for(@chosen, next)) }
}
