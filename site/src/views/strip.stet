// One destination's row, which shows the cheapest method for each of the chosen amounts.
import markup
import ../dashboard
import ../rules/break_even { Stretch, stretches }
import ../rules/market { Board }
import ../words { dollars }

pub view Strip(board: Board, is_open: Bool, on.open) {
  live span = dashboard.chosen.amounts
  live found = stretches(board, @span.low(), @span.high())

  <button
    id="strip-{board.destination.name}"
    class="plain choice strip"
    aria-pressed={is_open}
    on.click={on.open()}
  >
    <span>"{board.destination.flag} {board.destination.label}"</span>
    <span class="track">
      for stretch in @found key stretch.offer.method { <Segment stretch={stretch}/> }
    </span>
  </button>
}

view Segment(stretch: Stretch) {
  live method = stretch.offer.method
  live left = dashboard.amount_scale.at(F64(stretch.from))
  live right = min(dashboard.amount_scale.at(F64(stretch.to + 1)), 100.0)
  live tip = "{@method.label} is cheapest from {dollars(stretch.from)} to {dollars(stretch.to)}"

  <span
    class="segment by-{@method.name}"
    style.left="{@left}%"
    style.width="{(@right - @left).round_to(2)}%"
    data-tip={markup.attribute_text(@tip)}
  >
    <b>{dollars(stretch.from)}</b> " " <span>{@method.noun}</span>
  </span>
}
