// A scale places a value along an axis, as a percentage of the axis's length.
import ../words

pub data Tick { at: F64, key label: Text }

// Runs from zero to a round number.
pub type Linear { step: F64, steps: Int }

pub fn Linear.up_to(highest: F64) -> Linear {
  rough = max(highest / 5.0, 1.0)
  magnitude = F64(10).pow(rough.log10().floor())
  multiple = [1.0, 2.0, 5.0].first_where(it => it * magnitude >= rough) else 10.0
  step = multiple * magnitude
  Linear { step, steps: (highest / step).ceil().to_int_clamped(1, 6) }
}

pub fn Linear.at(self, value: F64) -> F64 { (100.0 * value / (@step * F64(@steps))).round_to(2) }

pub fn Linear.ticks(self, prefix: Str = "", suffix: Str = "") -> List<Tick> {
  List.filled_by(@steps + 1, i => {
    value = @step * F64(i)
    number = if @step >= 1000.0 and i > 0 {
      "{(value / 1000.0).to_fixed(0)}k"
    } else {
      value.to_fixed(0)
    }

    Tick { at: @at(value), label: "{prefix}{number}{suffix}" }
  })
}

// A log scale for dollars, which gives small transfers as much room as large ones.
pub data Logarithmic { low: Int, high: Int } where 0 < low < high

pub fn Logarithmic.at(self, dollars: F64) -> F64 {
  (100.0 * (dollars / F64(@low)).ln() / @ratio().ln()).round_to(2)
}

pub fn Logarithmic.value_at(self, place: F64) -> F64 { F64(@low) * @ratio().pow(place / 100.0) }

// The whole number of dollars that's nearest to a place, which may be past either end.
pub fn Logarithmic.nearest(self, place: F64) -> Int {
  @value_at(place).round().to_int_clamped(@low, @high)
}

fn Logarithmic.ratio(self) -> F64 { F64(@high) / F64(@low) }

// Both ends, and the round numbers that are clear of them.
pub fn Logarithmic.ticks(self) -> List<Tick> {
  round: List<Int> = if @ratio() > 12.0 {
    [50, 100, 200, 500, 1000, 2000]
  } else {
    [30, 50, 70, 100, 150, 200, 300, 500, 700, 1000, 1500, 2000, 3000]
  }

  values = [@low] + round.filter(value => 10.0 < @at(F64(value)) < 88.0) + [@high]
  values.map(value => Tick { at: @at(F64(value)), label: words.dollars(value) })
}

// The lengths of axis, in ems, at which more labels may appear. plot.css has a rule for each but
// the first, which is the shortest axis in a window of 320 pixels.
const axis_lengths: List<Int> = [20, 26, 29, 40]

// In ems. This is generous, since the font depends on the device.
fn Tick.width(self) -> F64 {
  @label.bytes.sum(c => if c == ',' { 0.25 } else { 0.6 })
}

fn Tick.is_clear_of(self, other: Tick, axis_length: Int) -> Bool {
  distance = (@at - other.at).abs() / 100.0 * F64(axis_length)
  distance >= (@width() + other.width()) / 2.0 + 0.35
}

// The ticks, each with the length of axis from which there's room for its label. The ends of the
// axis have first claim on the room.
pub fn with_room_needed(ticks: [Tick]) -> List<(Tick, Int)> {
  var placed = List<(Tick, Int)>()
  for length in axis_lengths {
    for tick in ticks.sorted_by(it => 0.0 < it.at < 100.0) {
      // A tick that's already placed isn't clear of itself.
      if placed.all(((other, _)) => tick.is_clear_of(other, length)) { placed.push((tick, length)) }
    }
  }

  placed.sorted_by(((tick, _)) => tick.at)
}
