import markup
import page { Window }
import ../rules/cost { Method }
import ../rules/stacks { Column, Measure }
import ../words
import ./plot { Plot }
import ./scales { Linear, Tick }

fn write(size: Int, measure: Measure) -> Text {
  if measure == :dollars { words.dollars(size) } else { "{size}" }
}

fn describe(column: Column, measure: Measure) -> Text {
  parts = Method.all.map(method => "{write(column.sizes[Int(method)], measure)} by {method.noun}")
  "{column.label}: {parts.join(", ")}"
}

// Stacked columns of equal width. The children are drawn over them.
pub view Columns(stacks: [Column], measure: Measure, across: [Tick], children: view(), ...Plot) {
  live scale = Linear.up_to(F64(stacks.map(column => column.sizes.sum()).max() else 0))
  var id = page.uuid()

  // A column's tooltip shows while it has the focus. Tab stops at just this one.
  var current = 0

  fn move_focus(key: KeyEvent) {
    if key.alt or key.ctrl or key.meta { return }
    step = match key.key {
      "ArrowLeft" => -1
      "ArrowRight" => 1
      else => return
    }

    key.prevent_default()
    Window.focus("column-{@id}-{(@current + step).floor_mod(stacks.size)}")
  }

  <Plot
    across={across}
    up={@scale.ticks(prefix: if measure == :dollars { "$" } else { "" })}
    role="group"
    ...
  >
    <div class="stacks">
      for i, column in stacks {
        <div
          id="column-{@id}-{i}"
          role="img"
          aria-label={describe(column, measure)}
          data-tip={markup.attribute_text(describe(column, measure))}
          tabindex={if i == @current { 0 } else { -1 }}
          on.focus={@current = i}
          on.keydown={move_focus(event)}
        >
          for method in Method.all {
            <i
              class="by-{method.name}"
              style.height="{@scale.at(F64(column.sizes[Int(method)]))}%"
            ></i>
          }
        </div>
      }
    </div>
    children()
  </Plot>
}
