// The percentages that the page writes. Floats are only for drawing and ordering.

pub type Percent = Decimal(1)

// Rounds to the nearest tenth, and a half up. Any part of nothing is 0%.
pub fn percent_of(part: i128, whole: i128) -> Percent {
  require whole >= 0
  claim if whole == 0 { result == 0 } else { is_nearest(result, part, whole) }

  if whole == 0 { return 0 }
  Percent.units(Int((2000 * part + whole).floor_div(2 * whole)))
}

pub spec fn is_nearest(shown: Percent, part: Int, whole: Int) -> Bool {
  -whole < 2 * (shown.units * whole - 1000 * part) <= whole
}
