import markup
import ../rules/cost { Method }
import ../rules/stacks { Column, Measure }
import ../words
import ./plot { Plot }
import ./scales { Linear, Tick }

fn write(size: Int, measure: Measure) -> Text {
  if measure == :dollars { words.dollars(size) } else { "{size}" }
}

fn describe(column: Column, measure: Measure) -> Text {
  parts = Method.all.map(method => "{write(column.sizes[Int(method)], measure)} by {method.noun}")
  "{column.label}: {parts.join(", ")}"
}

// Stacked columns of equal width. The children are drawn over them.
pub view Columns(stacks: [Column], measure: Measure, across: [Tick], children: view(), ...Plot) {
  live scale = Linear.up_to(F64(stacks.map(column => column.sizes.sum()).max() else 0))

  <Plot across={across} up={@scale.ticks(prefix: if measure == :dollars { "$" } else { "" })} ...>
    <div class="stacks">
      for column in stacks {
        <div data-tip={markup.attribute_text(describe(column, measure))}>
          for method in Method.all {
            <i
              class="by-{method.name}"
              style.height="{@scale.at(F64(column.sizes[Int(method)]))}%"
            ></i>
          }
        </div>
      }
    </div>
    children()
  </Plot>
}
