// The screen on which a letter is mended.
import widgets/shortcuts
import /site/src/desk/desk { Desk }
import /site/src/frame { Frame }
import /site/src/letters/letter { Letter }
import /site/src/replay/captions
import /site/src/replay/replay { replay }
import /site/src/results/tally { Tally }
import ./board { Board }
import ./cards { MoveCards }
import ./keys
import ./mended { MendedPanel, MendedTools }
import ./session { session }
import ./tools { Tools }
import ./words

pub view Play(letter: Letter) {
  var listener = shortcuts.Listener()

  live game = session(letter)
  live par_replay = replay()
  live message = match @par_replay.position {
    some(position) => captions.replaying("Par", @game.puzzle.solution, position)
    none => @game.message
  }

  // The game that Back brings may be under way again.
  task drop_replay {
    run while not @game.row.is_whole()

    @par_replay.stop()
  }

  fn press(event: KeyEvent) {
    if @game.row.is_whole() { return }
    order = @listener.press(event, keys.commands()) else return

    // Holding a key slides the scissors along, but mustn't run up the moves.
    if not event.repeat or order is :slide(_) { keys.obey(order, @game) }
  }

  <Frame on.keydown={press(event)}>
    <main class="play">
      <div class="heading">
        <div class="title">
          <h1>{letter.title()}</h1>
          <Tally letter={letter} puzzle={@game.puzzle}/>
        </div>
        <Figures game={@game}/>
      </div>
      <div class="stage">
        if @game.row.is_whole() {
          <Desk
            class="board"
            role="img"
            aria-label="The letter says: {letter.note}"
            sheet={@game.paper.picture}
            scene={@par_replay.picture else @game.picture}
          />
        } else {
          <Board game={@game}/>
        }
        <p class="message" role="status">{@message}</p>
      </div>
      if @game.row.is_whole() {
        <div class="side"><MendedPanel letter={letter} game={@game} par_replay={@par_replay}/></div>
        <div class="tools"><MendedTools game={@game} par_replay={@par_replay}/></div>
      } else {
        <div class="side"><MoveCards game={@game}/></div>
        <div class="tools"><Tools game={@game}/></div>
      }
    </main>
  </Frame>
}

view Figures(game: session) {
  <dl class="figures">
    <div><dt>"Pieces"</dt><dd>{game.row.pieces.size}</dd></div>
    <div><dt>"Moves"</dt><dd>{game.attempt.turns.size}</dd></div>
    <div><dt>"Par"</dt><dd>{game.puzzle.par()}</dd></div>
  </dl>
}
