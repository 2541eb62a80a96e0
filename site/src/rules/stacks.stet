// The figures behind the histogram of amounts and the chart of months.
import ./audit { Receipt }
import ./cost { Method }

pub type Measure = transfers | dollars

// There is a size for each method, in the order of Method's cases.
pub data Column { key label: Text, sizes: List<Int> }

pub fn stack_by_method(
  receipts: [Receipt],
  measure: Measure,
  labels: [Text],
  position: fn(Receipt) -> Int,
) -> List<Column> {
  claim has_labels(result, labels)
  claim every place in 0..labels.size {
    every method: Method {
      result[place].sizes[Int(method)]
        == receipts.sum(it => if position(it) == place { share_of(it, method, measure) } else { 0 })
    }
  }

  var found = labels.map(label => Column { label, sizes: List.filled(Method.all.size, 0) })
  for receipt in receipts {
    size = if measure == :dollars { receipt.transfer.amount } else { 1 }
    found[position(receipt)].sizes[Int(receipt.transfer.method)] += size
  }

  found
}

spec fn has_labels(columns: [Column], labels: [Text]) -> Bool {
  columns.size == labels.size and every i in 0..labels.size {
    columns[i].label == labels[i] and columns[i].sizes.size == Method.all.size
  }
}

// What a receipt adds to one method's part of its column.
spec fn share_of(receipt: Receipt, method: Method, measure: Measure) -> Int {
  if receipt.transfer.method != method { return 0 }
  match measure {
    :transfers => 1
    :dollars => receipt.transfer.amount
  }
}
