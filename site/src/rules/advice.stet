// What a customer's transfers would have cost, had they all gone by one method.
import ./audit { Receipt, Transfer }
import ./cost { Method }
import ./market { Market }
import ./money { Usd }
import ./totals { total }

pub data Figure { method: Method, cost: Usd }

// A method that wasn't on offer for `missed` of the transfers, so nobody could have stuck to it.
pub data RuledOut { method: Method, missed: Int }

pub data Saving { method: Method, sum: Usd }

pub data Advice {
  // The cheapest is first.
  figures: List<Figure>,
  ruled_out: List<RuledOut>,
  // This is none if no single method would have cost less.
  saving: Saving?,
}

pub fn advise(receipts: [Receipt], prices: Market) -> Advice {
  var figures = List<Figure>(), ruled_out = List<RuledOut>()
  for method in Method.all {
    costs = receipts.filter_map(it => cost_by(method, it.transfer, prices))
    missed = receipts.size - costs.size
    if missed == 0 {
      figures.push(Figure { method, cost: costs.sum() })
    } else {
      ruled_out.push(RuledOut { method, missed })
    }
  }

  figures.sort_by(figure => figure.cost)
  Advice { saving: saving_on(total(receipts).cost.total, figures), figures, ruled_out }
}

// The total on the receipt that this method would have given, or none if it wasn't on offer.
fn cost_by(method: Method, transfer: Transfer, prices: Market) -> Usd? {
  audit.audit(Transfer { ..transfer, method }, prices)?.cost.total
}

fn saving_on(paid: Usd, figures: [Figure]) -> Saving? {
  first = try figures.first()
  if first.cost < paid { Saving { method: first.method, sum: paid - first.cost } } else { none }
}
