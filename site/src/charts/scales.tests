import ../rules/bands { Span, band_count }

fn labels(ticks: [Tick]) -> Text { ticks.map(tick => tick.label).join(" ") }

test "a linear axis ends at a round number" {
  expect labels(Linear.up_to(37.0).ticks(suffix: "%")) == "0% 10% 20% 30% 40%"
  expect Linear.up_to(37.0).at(10.0) == 25.0
  expect labels(Linear.up_to(0.0).ticks()) == "0 1"
}

test "the highest value always fits" (tenths: u16) {
  highest = F64(tenths) / 10.0
  expect Linear.up_to(highest).at(highest) <= 100.0
}

test "a log axis gives each tenfold step the same room" {
  scale = Logarithmic { low: 20, high: 2000 }
  expect scale.at(200.0) == 50.0 and scale.nearest(50.0) == 200
  expect scale.nearest(-5.0) == 20 and scale.nearest(140.0) == 2000
  expect labels(scale.ticks()) == "$20 $50 $100 $200 $500 $1,000 $2,000"
}

test "every range of amounts keeps both ends on a phone, and all its labels on a long axis" {
  for last in 0..band_count {
    for first in 0..=last {
      span = Span.between(first, last)
      ticks = Logarithmic { low: span.low(), high: span.high() }.ticks()
      placed = with_room_needed(ticks)
      expect placed.map(it => it.0) == ticks
      expect placed[0].1 == 20 and placed[placed.size - 1].1 == 20
    }
  }
}
