test "a field takes a plain number with up to two decimals" {
  (typed, units) = each(
    ("0", 0),
    ("2.5", 250),
    ("1.25", 125),
    ("2.", 200),
    (".5", 50),
    ("007", 700),
    (" 3 ", 300),
    ("2,5", 250),
  )
  for field in Field.all { expect field.read(typed) == Entry.units(units) }
}

test "anything else counts as blank" {
  typed = each(
    "",
    " ",
    ".",
    "abc",
    "-1",
    "-0",
    "+1",
    "1e1",
    "1.234",
    "1.230",
    "1,000",
    "1.2.3",
    "1..",
    "1 2",
    "$1",
    "1%",
    "99999999999999999999",
  )
  for field in Field.all { expect field.read(typed) is none }
}

test "a fee goes up to 50, a markup to 10 and the cap to 25" {
  method = each(Method.bank, Method.cash, Method.wallet)
  expect fee_field(method).name == "{method.name}_fee"
  expect markup_field(method).name == "{method.name}_markup"
  for (field, most) in [(fee_field(method), 50), (markup_field(method), 10), (Field.cap, 25)] {
    expect field.read("{most}") == Entry(most) and field.read("{most}.01") is none
  }
}

test "a bad entry takes the place of a good one, and leaves the other fields alone" {
  var trial = Trial()
  trial.enter(:cap, "3")
  trial.enter(:cash_fee, "0")
  expect trial.written(:cap) == "3.00"
  trial.enter(:cap, "25.01")
  expect Field.all.map(field => trial.written(field)) == ["", "", "0.00", "", "", "", ""]
}

test "every value that a field allows is written so that it reads back the same" {
  for field in Field.all {
    for units in 0..=100 * field.most {
      text = "{units / 100}.{(units % 100).zero_pad(2)}"
      var trial = Trial()
      trial.enter(field, text)
      expect trial.get(field) == Entry.units(units) and trial.written(field) == text
    }
  }
}
