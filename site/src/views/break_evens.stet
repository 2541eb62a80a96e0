// The amounts at which one method overtakes another, on one board.
import ../rules/break_even { break_evens }
import ../rules/market { Board }
import ../words { dollars }
import ./parts { MethodName }

pub view BreakEvens(board: Board) {
  live found = break_evens(board)

  <ul class="break-evens">
    for crossing in @found key (crossing.winner, crossing.loser) {
      <li>
        <MethodName method={crossing.winner}/>
        " beats {crossing.loser.noun} from "
        <b>{dollars(crossing.amount)}</b>
      </li>
    }
    if @found.is_empty() {
      <li>"No method overtakes another here, whatever the amount."</li>
    }
  </ul>
}
