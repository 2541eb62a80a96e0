// The histogram of amounts, and the brush that selects a range of them.
import widgets/range_slider { Range, Slider }
import ../charts/columns { Columns }
import ../charts/scales { Tick }
import ../dashboard
import ../rules/bands { Band, Span, all_amounts, band_count, band_of }
import ../rules/selection { Selection }
import ../rules/stacks { stack_by_method }
import ../words { dollars }
import ./parts { MethodKey, Panel }

// `before` is put back if the drag is interrupted.
data Drag { pointer: Int, anchor: Band, before: Span }

var drag: Drag? = none

live span = dashboard.chosen.amounts
live any_amount = Selection { ..dashboard.chosen, amounts: all_amounts }

live histogram = stack_by_method(
  @any_amount.pick(dashboard.books.receipts),
  :transfers,
  List.filled_by(band_count, band => words.range(Span.between(band, band))),
  receipt => band_of(receipt.transfer.amount),
)

fn left_edge(band: Int) -> F64 { 100.0 * F64(band) / F64(band_count) }

fn ticks() -> List<Tick> {
  starts = [20, 50, 100, 200, 500, 1000, 2000].map(it => Tick {
    at: left_edge(band_of(it)),
    label: dollars(it),
  })

  starts + [Tick { at: 100.0, label: dollars(all_amounts.high()) }]
}

fn band_under(pointer: PointerEvent) -> Band {
  (pointer.x / pointer.width * F64(band_count)).floor().to_int_clamped(0, band_count - 1)
}

// Returns none unless this is the pointer that's dragging.
fn covered_by(pointer: PointerEvent) -> Span? {
  held = try @drag
  if held.pointer != pointer.id { return none }
  Span.between(held.anchor, band_under(pointer))
}

fn start_drag(pointer: PointerEvent) {
  if pointer.button != 0 or @drag is some(held) and held.pointer != pointer.id { return }
  @drag = Drag { pointer: pointer.id, anchor: band_under(pointer), before: @span }
  move_drag(pointer)
}

fn move_drag(pointer: PointerEvent) {
  covered = covered_by(pointer) else return

  // A finger that hasn't left its first band may only be scrolling the page.
  if pointer.touch and covered.first == covered.last and @drag?.before == @span { return }
  dashboard.choose_amounts(covered)
}

fn end_drag(pointer: PointerEvent) {
  covered = covered_by(pointer) else return
  dashboard.choose_amounts(covered)
  @drag = none
}

pub fn cancel_drag() {
  if @drag is some(held) { dashboard.choose_amounts(held.before) }
  @drag = none
}

pub view Amounts() {
  <Panel
    id="amounts"
    title="How much they send"
    hint="The bars count transfers. Drag across them to choose a range of amounts."
  >
    <div class="toolbar">
      <MethodKey/>
      <b class="range end">{words.range(@span)}</b>
      <button
        class="small"
        disabled={@span == all_amounts}
        on.click={dashboard.choose_amounts(all_amounts)}
      >
        "All amounts"
      </button>
    </div>
    <Columns
      stacks={@histogram}
      measure={:transfers}
      across={ticks()}
      id="brush"
      aria-label="Transfers of each amount, by method"
      on.pointerdown={start_drag(event)}
      on.pointermove={move_drag(event)}
      on.pointerup={end_drag(event)}
      on.pointercancel={cancel_drag()}
    >
      if @span != all_amounts {
        <div class="veil before" style.width="{left_edge(@span.first)}%"></div>
        <div class="veil after" style.left="{left_edge(@span.last + 1)}%"></div>
      }
    </Columns>
    <Thumbs/>
  </Panel>
}

// The slider moves one end of the brush at a time, and works from the keyboard.
view Thumbs() {
  var thumbs = Range { low: 0, high: band_count - 1 }

  task follow_brush {
    restart on @span

    @thumbs = Range { low: @span.first, high: @span.last }
  }

  <Slider
    class="thumbs"
    aria-label="Amounts"
    low_label="From {dollars(@span.low())}"
    high_label="Up to {dollars(@span.high())}"
    max={band_count - 1}
    value={edit @thumbs}
    on.input={dashboard.choose_amounts(Span.between(@thumbs.low, @thumbs.high))}
  />
}
