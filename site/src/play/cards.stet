// A card for each move, with a small picture of how the row would fall.
import /site/src/desk/desk { Desk }
import /site/src/desk/scene
import /site/src/rules/moves { Move, Shuffle }
import ./session { session }
import ./words

const order: List<Shuffle> = [:riffle, :cut, :reverse_left, :reverse_right]

pub view MoveCards(game: session) {
  <div class="cards" role="group" aria-label="Moves">
    for shuffle in order { <MoveCard game={game} shuffle={shuffle}/> }
  </div>
}

view MoveCard(game: session, shuffle: Shuffle) {
  live move = Move { shuffle, gap: game.gap }
  live is_allowed = game.row.allows(@move)

  <button
    class="plain move"
    class.hinted={game.hint == @move}
    aria-label={shuffle.label}
    disabled={not @is_allowed}
    on.click={game.play(shuffle)}
  >
    <Desk
      class="preview"
      aria-hidden="true"
      sheet={game.sheet}
      scene={scene.preview(game.row, @move)}
    />
    <span class="caption">
      <strong>{shuffle.label}</strong>
      <small>
        if @is_allowed { {words.explanation(shuffle)} } else { "Needs two pieces on the left" }
      </small>
    </span>
  </button>
}
