// The screen on which a letter is mended.
import /site/src/letters/letter { Letter }
import ./board { Board }
import ./cards { MoveCards }
import ./session { session }
import ./tools { Tools }

pub view Play(letter: Letter) {
  live game = session(letter)

  <main class="play">
    <div class="heading">
      <h1>
        if letter.sender.is_empty() { "A letter for you" } else { "A letter from {letter.sender}" }
      </h1>
      <Score game={@game}/>
    </div>
    <div class="stage">
      <Board game={@game}/>
      <p class="message" role="status">{@game.message}</p>
    </div>
    if not @game.row.is_whole() {
      <div class="side"><MoveCards game={@game}/></div>
      <div class="tools"><Tools game={@game}/></div>
    }
  </main>
}

view Score(game: session) {
  <dl class="score">
    <div><dt>"Pieces"</dt><dd>{game.row.pieces.size}</dd></div>
    <div><dt>"Moves"</dt><dd>{game.attempt.turns.size}</dd></div>
    <div><dt>"Par"</dt><dd>{game.puzzle.par()}</dd></div>
  </dl>
}
