// The row of buttons under the board.
import icons { Icon }
import /site/src/saving/preferences
import ./board { ScissorsButtons }
import ./session { session }

// Undo can still be pressed when it's refused, so that it can say why.
pub view Tools(game: session) {
  <ScissorsButtons game={game}/>
  <Tool label="Undo" aria-disabled={not game.attempt.can_undo()} on.click={game.undo()}>
    <Icon name={icons.undo_2}/>
  </Tool>
  <Tool label="Hint" on.click={game.ask_for_hint()}><Icon name={icons.lightbulb}/></Tool>
  <Tool
    label="Numbers"
    aria-pressed={preferences.shows_numbers}
    on.click={preferences.toggle_numbers()}
  >
    <Icon name={icons.hash}/>
  </Tool>
  <Tool
    label="Start over"
    disabled={game.attempt.turns.is_empty()}
    on.click={game.ask_to_start_over()}
  >
    <Icon name={icons.rotate_ccw}/>
  </Tool>
}

// A phone only has room for the icon.
view Tool(label: Str, children: view(), ...button) {
  <button aria-label={label} ...>children()<span class="wide-only">{label}</span></button>
}
