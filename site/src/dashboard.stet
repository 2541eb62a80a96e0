// The state that all of the page's panels share.
import ./rules/selection { Selection }
import ./rules/totals
import ./sample/records

pub live books = records.invent_ledger()

pub var chosen = Selection {}

pub live receipts = @chosen.pick(@books.receipts)
pub live overall = totals.total(@receipts)
