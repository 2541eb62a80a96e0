// A tooltip that stays up. Stet's own serve the mouse, but a press or a scroll hides them.
import browser
import page
import widgets/floating
import ../dashboard

// The id of the element whose tip is showing.
var pinned: Text? = none

pub action pin(element_id: Text) {
  restart if running

  // The tap may change the selection too, which mustn't unpin its own tip.
  await next_draw()
  @pinned = element_id
}

task unpin_at_next_tap {
  run while @pinned is not none

  // This runs before any chart pins another. A finger that scrolls sends no pointerup.
  window.on_pointerup(_ => @pinned = none, capture: true)
}

task unpin_at_next_selection {
  restart on dashboard.chosen

  @pinned = none
}

// Shows the text beside an element, for as long as that's the pinned one.
pub view PinnedTip(element_id: Str, text: Str) {
  if @pinned == element_id {
    <floating.Panel
      id="pinned-tip"
      anchor={:element(page.id_selector(element_id))}
      placement={floating.Placement { align: :center }}
    >
      <div role="tooltip">{text}</div>
    </floating.Panel>
  }
}
