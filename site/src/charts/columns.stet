import markup
import page { Window }
import ../rules/cost { Method }
import ../rules/stacks { Column, Measure }
import ../words
import ./pinned_tip { PinnedTip }
import ./plot { Plot }
import ./scales { Linear, Tick }

fn write(size: Int, measure: Measure) -> Text {
  if measure == :dollars { words.dollars(size) } else { "{size}" }
}

fn describe(column: Column, measure: Measure) -> Text {
  parts = Method.all.map(method => "{write(column.sizes[Int(method)], measure)} by {method.noun}")
  "{column.label}: {parts.join(", ")}"
}

// Stacked columns of equal width. The children are drawn over them.
pub view Columns(stacks: [Column], measure: Measure, across: [Tick], children: view(), ...Plot) {
  live scale = Linear.up_to(F64(stacks.map(column => column.sizes.sum()).max() else 0))
  var id = page.uuid()

  // A column's tooltip shows while it has the focus. Tab stops at just this one.
  var current = 0

  // Where a finger or a pen came down. It's a tap if it lifts from the same column.
  var touched: Int? = none

  fn column_id(index: Int) -> Text { "column-{@id}-{index}" }

  fn touched_by(pointer: PointerEvent) -> Int? {
    if not (pointer.touch or pointer.pen) { return none }
    (pointer.x / pointer.width * F64(stacks.size)).floor().to_int_clamped(0, stacks.size - 1)
  }

  fn end_touch(pointer: PointerEvent) {
    if touched_by(pointer) is some(index) and @touched == index {
      pinned_tip.pin_tapped(column_id(index))
    }

    @touched = none
  }

  fn move_focus(key: KeyEvent) {
    if key.alt or key.ctrl or key.meta { return }
    step = match key.key {
      "ArrowLeft" => -1
      "ArrowRight" => 1
      else => return
    }

    key.prevent_default()
    Window.focus(column_id((@current + step).floor_mod(stacks.size)))
  }

  <Plot
    across={across}
    up={@scale.ticks(prefix: if measure == :dollars { "$" } else { "" })}
    role="group"
    ...
    on.pointerdown={@touched = touched_by(event)}
    on.pointerup={end_touch(event)}
  >
    <div class="stacks">
      for i, column in stacks {
        <div
          id="column-{@id}-{i}"
          role="img"
          aria-label={describe(column, measure)}
          data-tip={markup.attribute_text(describe(column, measure))}
          tabindex={if i == @current { 0 } else { -1 }}
          on.focus={
            @current = i
            pinned_tip.pin_focused(column_id(i))
          }
          on.keydown={move_focus(event)}
        >
          for method in Method.all {
            <i
              class="by-{method.name}"
              style.height="{@scale.at(F64(column.sizes[Int(method)]))}%"
            ></i>
          }
        </div>
      }
    </div>
    children()
  </Plot>
  for i, column in stacks {
    <PinnedTip element_id={column_id(i)} text={describe(column, measure)}/>
  }
}
