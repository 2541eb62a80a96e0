// The state that all of the page's panels share.
import ./charts/scales { Logarithmic }
import ./rules/bands { Span }
import ./rules/cost { Method }
import ./rules/market { Destination }
import ./rules/selection { Selection, toggle }
import ./rules/totals
import ./sample/records

pub live books = records.invent_ledger()

pub var chosen = Selection {}

pub live receipts = @chosen.pick(@books.receipts)
pub live overall = totals.total(@receipts)
pub live amount_scale = Logarithmic { low: @chosen.amounts.low(), high: @chosen.amounts.high() }

pub fn toggle_destination(destination: Destination) {
  toggle(edit @chosen.destinations, destination)
}

pub fn toggle_method(method: Method) { toggle(edit @chosen.methods, method) }

pub fn choose_amounts(amounts: Span) {
  if amounts != @chosen.amounts { @chosen.amounts = amounts }
}

pub fn show_everything() { @chosen = Selection {} }
