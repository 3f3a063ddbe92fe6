// The row of buttons under the board.
import icons { Icon }
import ./board { ScissorsButtons }
import ./session { session }

pub view Tools(game: session) {
  <ScissorsButtons game={game}/>
  <button disabled={not game.attempt.can_undo()} on.click={game.undo()}>
    <Icon name={icons.undo_2}/>"Undo"
  </button>
  <button on.click={game.ask_for_hint()}><Icon name={icons.lightbulb}/>"Hint"</button>
  <button disabled={game.attempt.turns.is_empty()} on.click={game.ask_to_start_over()}>
    <Icon name={icons.rotate_ccw}/>"Start over"
  </button>
}
