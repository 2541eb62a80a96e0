import ./fixtures { sent }
import ./totals { total }

test "a curve spreads the average fee over the amount" {
  sum = total([sent(100, :bank), sent(1000, :bank)])
  expect curve_height(sum, 200.0, :fee_and_markup) == 5.0
  expect curve_height(sum, 200.0, :fee_alone) == 4.0
}

test "a dot is at its transfer's own cost" {
  expect dot_height(sent(100, :bank), :fee_and_markup) == 9.0
  expect dot_height(sent(100, :bank), :fee_alone) == 8.0
}

test "the figure that's written for a curve is where the curve is drawn" (
  amount: Amount,
  first: (Amount, cost.Method),
  others: List<(Amount, cost.Method)>,
) {
  sum = total((others + [first]).map(it => sent(it.0, it.1)))
  for counting in Counting.all {
    drawn = curve_height(sum, F64(amount), counting)
    expect (F64(curve_percent(sum, amount, counting)) - drawn).abs() < 0.050001
  }

  // Leaving the markup out lowers the whole curve by its share of what was sent.
  drop =
    curve_height(sum, F64(amount), :fee_and_markup) - curve_height(sum, F64(amount), :fee_alone)
  expect (drop - sum.unrounded_percent(sum.cost.markup)).abs() < 0.000001
}
