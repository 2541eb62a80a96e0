import ./fixtures { march_31, sent }

fn by_month(receipts: [Receipt], measure: Measure) -> List<List<Int>> {
  columns =
    stack_by_method(receipts, measure, ["Mar", "Apr", "May"], it => it.transfer.day.month - 3)
  columns.map(column => column.sizes)
}

test "a column counts its own transfers, or their dollars, by method" {
  receipts = [sent(100, :cash), sent(50, :bank, day: march_31), sent(20, :wallet), sent(300, :cash)]
  expect by_month(receipts, :transfers) == [[1, 0, 0], [0, 2, 1], [0, 0, 0]]
  expect by_month(receipts, :dollars) == [[50, 0, 0], [0, 400, 20], [0, 0, 0]]
  expect by_month([], :dollars) == [[0, 0, 0], [0, 0, 0], [0, 0, 0]]
}
