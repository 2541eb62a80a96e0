// Which method was cheapest for each amount. Prices and availability change daily and differ by
// destination, so this shows one day's boards, and never averages across them.
import markup
import time { Date }
import ../dashboard
import ../rules/break_even { Stretch, break_evens, stretches }
import ../rules/market { Board, Destination }
import ../sample/tariffs { days, year }
import ../words { dollars }
import ./filters
import ./parts { MethodKey, MethodName, Panel }
import ./quotes { Quotes }

var day_index = days.size - 1
var clicked = Destination.mexico

live day = days[@day_index]
live listed = filters.dearest_first.filter(it => dashboard.chosen.has_destination(it))
live opened = if @listed.has(@clicked) { @clicked } else { @listed[0] }

fn board_for(destination: Destination) -> Board {
  dashboard.books.prices.board(destination, @day) else panic("every day has prices")
}

pub view Cheapest() {
  live board = board_for(@opened)

  <Panel
    id="cheapest"
    title="Where the cheapest method changes"
    hint="A low fee wins on small amounts, and a good rate on large ones. Click a row to look closer."
  >
    <div class="toolbar">
      <p class="hint">"Cheapest from each amount up:"</p>
      <MethodKey/>
      <DayPicker/>
    </div>
    <div class="strips">
      for destination in @listed { <Strip board={board_for(destination)}/> }
    </div>
    <h3 class="ruled">"Sending to {@opened.place} on {words.date(@day)}"</h3>
    <BreakEvens board={@board}/>
    <Quotes board={@board}/>
  </Panel>
}

// A date is typed a part at a time, so on the way to Mar 1, 2025 the field holds Mar 1, 2026.
// `before` is the day to put back if it doesn't end up as a date of the year.
data Typing { before: Int, digits: Text = "" }

view DayPicker() {
  var entered: Date? = @day
  var typing: Typing? = none
  live is_outside = @entered is some(date) and not days.has(date)

  fn note_key(key: Str) {
    if key == "Enter" { @typing = none }
    if key.parse_digits(10) is none { return }
    so_far = @typing else Typing { before: @day_index }
    @typing = Typing { ..so_far, digits: so_far.digits + key }
  }

  fn follow_date() {
    @day_index = days.find_where(date => date == @entered) else (@typing?.before else @day_index)
    if @typing is some(typed) and typed.digits.ends_with("{year}") { @typing = none }
  }

  <div class="day end">
    <b>"Prices on {words.date(@day)}"</b>
    <input
      type="range"
      aria-label="Day"
      aria-valuetext={words.date(@day)}
      min="0"
      max={days.size - 1}
      value={edit @day_index}
      on.input={
        @entered = @day
        @typing = none
      }
    />
    <input
      type="date"
      aria-label="Date"
      aria-invalid={@is_outside}
      min="{days[0]}"
      max="{days[days.size - 1]}"
      value={edit @entered}
      on.input={follow_date()}
      on.keydown={note_key(event.key)}
      on.click={@typing = none}
      on.blur={@typing = none}
    />
    if @is_outside {
      <small class="danger" role="alert">"Enter a date in {year}."</small>
    }
  </div>
}

view Strip(board: Board) {
  live span = dashboard.chosen.amounts
  live found = stretches(board, @span.low(), @span.high())

  <button
    id="strip-{board.destination.name}"
    class="plain choice strip"
    aria-pressed={board.destination == @opened}
    on.click={@clicked = board.destination}
  >
    <span>"{board.destination.flag} {board.destination.label}"</span>
    <span class="track">
      for stretch in @found key stretch.offer.method { <Segment stretch={stretch}/> }
    </span>
  </button>
}

view Segment(stretch: Stretch) {
  live method = stretch.offer.method
  live left = dashboard.amount_scale.at(F64(stretch.from))
  live right = min(dashboard.amount_scale.at(F64(stretch.to + 1)), 100.0)
  live tip = "{@method.label} is cheapest from {dollars(stretch.from)} to {dollars(stretch.to)}"

  <span
    class="segment by-{@method.name}"
    style.left="{@left}%"
    style.width="{(@right - @left).round_to(2)}%"
    data-tip={markup.attribute_text(@tip)}
  >
    <b>{dollars(stretch.from)}</b> " " <span>{@method.noun}</span>
  </span>
}

view BreakEvens(board: Board) {
  live found = break_evens(board)

  <ul class="break-evens">
    for crossing in @found key (crossing.winner, crossing.loser) {
      <li>
        <MethodName method={crossing.winner}/>
        " beats {crossing.loser.noun} from "
        <b>{dollars(crossing.amount)}</b>
      </li>
    }
    if @found.is_empty() {
      <li>"No method overtakes another here, whatever the amount."</li>
    }
  </ul>
}
