// A card for each move, with a small picture of how the row would fall.
import widgets/shortcuts
import /site/src/desk/desk { Desk }
import /site/src/desk/scene
import /site/src/rules/moves { Move, Shuffle }
import /site/src/saving/preferences
import ./keys
import ./session { session }
import ./words

pub view MoveCards(game: session) {
  <div class="cards" role="group" aria-label="Moves">
    for shuffle in keys.card_order { <MoveCard game={game} shuffle={shuffle}/> }
  </div>
}

view MoveCard(game: session, shuffle: Shuffle) {
  live move = Move { shuffle, gap: game.gap }
  live is_allowed = game.row.allows(@move)

  <button
    class="plain move"
    class.hinted={game.hint == @move}
    aria-label={shuffle.label}
    aria-disabled={not @is_allowed}
    on.click={game.play(shuffle)}
  >
    <Desk
      class="preview"
      aria-hidden="true"
      sheet={game.paper.picture}
      scene={scene.preview(game.row, @move).numbered(preferences.shows_numbers)}
    />
    <span class="caption">
      <strong>{shuffle.label}</strong>
      <small>
        if @is_allowed { {words.explanation(shuffle)} } else { "Needs two pieces on the left" }
      </small>
    </span>
    <span class="key"><shortcuts.KeyCaps keys={keys.key_for(shuffle)}/></span>
  </button>
}
