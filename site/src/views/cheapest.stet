// Which method was cheapest for each amount. Prices and availability change daily and differ by
// destination, so this shows one day's boards, and never averages across them.
import ../dashboard
import ../rules/market { Board, Destination }
import ../words
import ./break_evens { BreakEvens }
import ./day_picker { DayPicker }
import ./parts { MethodKey, Panel }
import ./quotes { Quotes }
import ./strip { Strip }

var clicked = Destination.mexico

live listed = dashboard.dearest_first.filter(it => dashboard.chosen.has_destination(it))
live opened = if @listed.has(@clicked) { @clicked } else { @listed[0] }

fn board_for(destination: Destination) -> Board {
  dashboard.books.prices.board(destination, day_picker.day) else panic("every day has prices")
}

pub view Cheapest() {
  live board = board_for(@opened)

  <Panel
    id="cheapest"
    title="Where the cheapest method changes"
    hint="A low fee wins on small amounts, and a good rate on large ones. Click a row to look closer."
  >
    <div class="toolbar">
      <p class="hint">"Cheapest from each amount up:"</p>
      <MethodKey/>
      <DayPicker/>
    </div>
    <div class="strips">
      for destination in @listed {
        <Strip
          board={board_for(destination)}
          is_open={destination == @opened}
          on.open={@clicked = destination}
        />
      }
    </div>
    <h3 class="ruled">"Sending to {@opened.place} on {words.date(day_picker.day)}"</h3>
    <BreakEvens board={@board}/>
    <Quotes board={@board}/>
  </Panel>
}
