// Lines and dots, to draw inside a Plot.
import ./scales { Linear, Logarithmic }

pub data Axes { across: Logarithmic, up: Linear }

fn Axes.point(self, dollars: F64, value: F64) -> Text {
  "{@across.at(dollars).to_fixed(1)} {(100.0 - @up.at(value)).to_fixed(2)}"
}

// An SVG path that follows a function of the amount across the whole chart.
pub fn Axes.curve(self, value: fn(F64) -> F64) -> Text {
  points = List.filled_by(101, place => {
    dollars = @across.value_at(F64(place))
    @point(dollars, value(dollars))
  })

  "M{points.join("L")}"
}

// An SVG path of dots, each a line of no length with round ends. One path draws thousands of them
// fast enough to follow a drag, and they stay round when the chart is stretched.
pub fn Axes.dots(self, points: [(F64, F64)]) -> Text {
  points.map(((dollars, value)) => "M{@point(dollars, value)}h0").join("")
}

pub view Drawing(children: view()) {
  <svg class="drawing" viewBox="0 0 100 100" preserveAspectRatio="none" aria-hidden="true">
    children()
  </svg>
}

// An upright line at an amount.
pub view Cursor(at: F64) {
  <div class="cursor" style.left="{at}%"></div>
}
