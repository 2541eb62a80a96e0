// A tooltip for a tap or the keyboard's focus. Stet's own serve the mouse, but any press or scroll
// hides them, even the scroll that Tab makes.
import browser
import page
import widgets/floating
import widgets/tooltips { Tooltips }
import ../dashboard

type Cause = tap | focus
data Pin { element_id: Text, cause: Cause }

var pinned: Pin? = none

pub action pin_tapped(element_id: Text) {
  restart if running

  // The tap may change the selection too, which mustn't unpin its own tip.
  await next_draw()
  @pinned = Pin { element_id, cause: :tap }
}

// A click or a tap gives the focus too, but not visibly.
pub fn pin_focused(element_id: Str) {
  if page.exists(":focus-visible") { @pinned = Pin { element_id, cause: :focus } }
}

fn unpin() { @pinned = none }

// The listeners capture, so they run before a chart pins the next tip.
task listen_while_pinned {
  run while @pinned is not none
  restart on @pinned?.cause

  // A finger that scrolls sends no pointerup.
  window.on_pointerup(_ => unpin(), capture: true)
  window.on_pointermove(pointer => {
    if pointer.pointer_type == "mouse" and page.exists("[data-tip]:hover") { unpin() }
  })

  if @pinned?.cause == :focus {
    window.on_blur(_ => unpin(), capture: true)
    window.on_keydown(_ => unpin(), capture: true)
    window.on_wheel(_ => unpin(), capture: true, passive: true)
  }
}

task unpin_at_next_selection {
  restart on dashboard.chosen

  unpin()
}

// A tap's tip stays a while, so it keeps this many pixels from its column. That clears the axis and
// the histogram's slider below, or the button above.
const tap_gap = 56

// Shows the text beside an element, for as long as that's the pinned one.
pub view PinnedTip(element_id: Str, text: Str) {
  if @pinned is some(pin) and pin.element_id == element_id {
    <floating.Panel
      id="pinned-tip"
      anchor={:element(page.id_selector(element_id))}
      placement={floating.Placement {
        align: :center,
        gap: if pin.cause == :tap { tap_gap } else { 4 },
      }}
    >
      <div role="tooltip">{text}</div>
    </floating.Panel>
  }
}

// Stet's own tooltips, for the whole page. None of them shows beside a pinned tip.
pub view HoverTips() {
  <Tooltips popup_class={if @pinned is not none { "hidden-by-pin" } else { none }}/>
}
