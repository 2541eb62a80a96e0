import ./scales { Tick, with_room_needed }

// A chart's axes and grid. Everything in it is placed by percentages and its labels are HTML, so
// it fits any width without shrinking its text. Attributes and handlers go to the plotting area.
pub view Plot(across: [Tick], up: [Tick], children: view(), ...div) {
  <div class="plot">
    <div class="up" aria-hidden="true">
      for tick in up { <span style.bottom="{tick.at}%">{tick.label}</span> }
    </div>
    <div class="area" role="img" ...>
      for tick in up { <hr style.bottom="{tick.at}%"/> }
      children()
    </div>
    <div class="across" aria-hidden="true">
      for (tick, room) in with_room_needed(across) key tick.label {
        <span class="needs-{room}" style.left="{tick.at}%">{tick.label}</span>
      }
    </div>
  </div>
}
